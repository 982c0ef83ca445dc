import ./sample { class_in_a_row }
import ./solver { solved }

test "the twelve slivers add up to the extra pupil, wherever the short cut is" {
  var design = class_in_a_row
  design.cuts.split = each(1..=12)
  puzzle = Puzzle.of(solved(design)) else panic("it wasn't solved")
  slivers = loans(puzzle).map(loan => loan.sliver())
  expect slivers == [50, 90, 120, 120, 100, 120, 120, 120, 100, 100, 100, 100]
  expect slivers.sum() == 1240 and extra_height(puzzle) == 1240
}
