// The design that the maker is working on. It's saved in the browser, and its changes can be
// undone.
import storage
import extra/undo { History }
import ../rules/design { Design }
import ../rules/sample { class_in_a_row }
import ../rules/solver { finished_from_here, solved }
import ./moves { moves_in_words }

pub const sample_design = solved(class_in_a_row)

var history = History<Design>.new()

// What the design looks like partway through a drag or a slide. It's then kept or discarded.
var trial: Design? = none

// Earlier versions of the page saved here. This one starts from what they left, and never writes
// it.
live inherited = storage.slot("extra-pupil", sample_design)

// Only :unsent outlasts a crash. Once another tab has changed the design, an old step would erase
// that tab's work.
live saved = storage.slot(
  "extra-pupil",
  @inherited.value,
  area: :unsent,
  shows_notice: false,
  on.outside_change: forget_steps(),
)

pub live current = @trial else @saved.value

// Whether the design that would have opened can't be read. The maker's next change takes its place,
// even if there's no room to save that.
pub live is_stand_in = @saved.found is none and (@saved.is_unreadable or @inherited.is_unreadable)

// Whether the latest change is only in this tab. The next save that works includes it.
pub live is_unsaved = @saved.has_failed

pub live can_undo = @history.can_undo()
pub live can_redo = @history.can_redo()

// Who was moved by the latest step, if that was finishing. A move in hand only hides this, since it
// may be called off.
var finishing_moves = ""
pub live moves_to_list = if @current == @saved.value { @finishing_moves } else { "" }

pub fn try_out(make_change: fn(edit Design)) {
  var changed = @current
  make_change(edit changed)
  @trial = changed
}

// Keeps what has been tried out, as one step.
pub fn keep_trial() {
  changed = @trial.take() else return
  if changed == @saved.value { return }
  @history.record(@saved.value)
  save(changed)
}

pub fn discard_trial() { @trial = none }

fn save(take design: Design) {
  @saved.set(design)
  @finishing_moves = ""
}

pub fn change(make_change: fn(edit Design)) {
  try_out(make_change)
  keep_trial()
}

pub fn finish_from_here() {
  before = copy @current
  change(design => design = finished_from_here(design))
  @finishing_moves = moves_in_words(before, @current)
}

pub fn replace_with_sample() { change(design => design = sample_design) }

pub fn step_back() {
  discard_trial()
  var restored = copy @saved.value
  if @history.undo(edit restored) { save(restored) }
}

pub fn step_forward() {
  discard_trial()
  var restored = copy @saved.value
  if @history.redo(edit restored) { save(restored) }
}

fn forget_steps() {
  discard_trial()
  @history.clear()
  @finishing_moves = ""
}
