// The design that the maker is working on.
import ../rules/design { Design, PupilId }
import ../rules/sample { class_in_a_row }
import ../rules/solver { solved }

var settled = solved(class_in_a_row)

// What the design looks like partway through a drag. It can still be abandoned.
var trial: Design? = none

pub live current = @trial else @settled

pub var selected: PupilId = 4

pub fn select(id: PupilId) { @selected = id }

pub fn try_out(make_change: fn(edit Design)) {
  var changed = @current
  make_change(edit changed)
  @trial = changed
}

pub fn settle() {
  changed = @trial.take() else return
  @settled = changed
}

pub fn abandon() { @trial = none }

pub fn change(make_change: fn(edit Design)) {
  try_out(make_change)
  settle()
}
