import ./design { chain }
import ./sample { class_in_a_row }

// A design that was worked out by hand. Only Ben and Lola are cut where their heads are rounded.
// That's 6 cm from the end, where the rounding takes off 36 mm.
fn handmade() -> Design {
  var design = class_in_a_row
  depths = [60, 160, 260, 380, 520, 600, 700, 800, 930, 1040, 1140, 1250]
  for place, id in chain(design.cuts) { design.move_pupil(id, 1600 - depths[place]) }
  for id in [1, 11] { design.pupils[id].build.set_width(:head, 366) }
  design
}

test "a level row isn't finished" { expect Puzzle.of(class_in_a_row) is none }

test "a staircase whose widths match is finished" { expect Puzzle.of(handmade()) is not none }

test "a millimeter spoils it" {
  var design = handmade()
  design.pupils[1].build.set_width(:head, 365)
  expect Puzzle.of(design) is none
}

test "moving the short cut spoils it" {
  var design = handmade()
  design.cuts.split = 6
  expect Puzzle.of(design) is none
}
