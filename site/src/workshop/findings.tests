// These read the advice as a maker would, and press the arrow keys that it asks for.
import ../rules/cuts { Level }
import ../rules/design { highest_top, lowest_top }
import ../rules/random_designs { draft_design }
import ../rules/sample { class_in_a_row }
import ../rules/solver { solved }
import ../rules/widths { match_widths }
import ./handles { Handle }

type Arrow = up | down
data Press { id: PupilId, arrow: Arrow }

fn advised_presses(design: Design, finding: Finding) -> List<Press> {
  var presses = List<Press>()
  words = finding.advice.replace(",", "").replace(".", "").words().list().map(word => Text(word))
  for at in 1..words.size {
    id = design.pupils.find_where(pupil => pupil.name == words[at]) else continue
    verb = words[at - 1].lower_ascii()
    if verb is "raise" | "move" { presses.push(Press { id, arrow: :up }) }
    if verb is "lower" | "move" { presses.push(Press { id, arrow: :down }) }
  }

  presses
}

// A pupil who is clear of the cut has to be brought back to it first. Returns false if the cut goes
// through the pupil at the same place however often the key is pressed.
fn press_until_it_shows(edit design: Design, press: Press) -> Bool {
  handle = Handle.pupil(press.id)
  depth = design.depth(press.id)
  for _ in 0..30 {
    handle.move_to(edit design, handle.position(design) + if press.arrow == :up { -10 } else { 10 })
    if design.depth(press.id) != depth { return true }
  }

  false
}

// How far a child's loss is from the 3 to 18 cm that's allowed, and then the loss itself. Once it's
// allowed, a part with no partner or a missing face can only be helped by losing less.
fn trouble(design: Design, column: Column) -> (Int, Int) {
  from = pupil_in((column + design.cuts.split) % 13).map(id => design.depth(id)) else 0
  to = pupil_in(column).map(id => design.depth(id)) else 1300
  loss = to - from
  ((loss - loss.clamp(30, 180)).abs(), loss)
}

fn expect_each_move_helps(design: Design, finding: Finding) {
  presses = advised_presses(design, finding)
  expect presses.is_empty() == finding.is_only_width
  expect finding.is_only_width or presses.any(press => press.id == finding.pupil)
  for press in presses {
    var moved = copy design
    expect press_until_it_shows(edit moved, press)
    if finding.advice.starts_with("Half of each ear") {
      // Either way leads out of an ear, so it's enough that this is its owner.
      expect 280 < design.depth(press.id) < 360
    } else {
      expect trouble(moved, finding.column) < trouble(design, finding.column)
    }
  }
}

// Whether a join comes to fit for a maker who does only what it says, and has a favorite arrow.
fn is_mended_by_advice(take design: Design, column: Column, favorite: Arrow) -> Bool {
  for _ in 0..150 {
    finding = finding_at(design, column) else return true
    if finding.is_only_width {
      match_widths(edit design)
      continue
    }

    presses = advised_presses(design, finding)
    press = presses.first_where(it => it.arrow == favorite) else presses[0]
    _ = press_until_it_shows(edit design, press)
  }

  false
}

test "each move that's advised helps its join, and following the advice mends it" (seed: u32) {
  set_time_limit(120s)
  design = draft_design(seed)
  for finding in findings_in(design) {
    expect_each_move_helps(design, finding)
    for favorite in Arrow.all { expect is_mended_by_advice(design, finding.column, favorite) }
  }
}

test "each move helps at every pair of heights that the keys reach, and at both ends of the chain" {
  set_time_limit(120s)
  var design = class_in_a_row
  level: Level = each(1400, 1600, 1700)
  design.cuts.level = level

  // Nobody lands on Ben in column 1, Ben on Ivo in column 9, and Kit on the box in column 6.
  for first in highest_top..=lowest_top by 10 {
    for id in [1, 10] { design.move_pupil(id, first) }
    for column in [1, 6] {
      if finding_at(design, column) is some(finding) { expect_each_move_helps(design, finding) }
    }

    for second in highest_top..=lowest_top by 10 {
      design.move_pupil(8, second)
      if finding_at(design, 9) is some(finding) { expect_each_move_helps(design, finding) }
    }
  }
}

test "nobody is told to go through the ceiling or the floor" {
  var design = solved(class_in_a_row)
  design.move_pupil(10, highest_top)
  design.move_pupil(3, 1600 - 1290)
  expect finding_at(design, 11)?.advice == "There's next to no sliver to lend. Lower Dev."

  design.cuts.level = 1700
  for id in [1, 8] { design.move_pupil(id, lowest_top) }
  expect finding_at(design, 9)?.advice == "There's next to no sliver to lend. Raise Ivo."
}
