import ./cuts { Split }
import ./sample { class_in_a_row }

test "the chain starts where the empty top lands" {
  expect chain(Cuts { level: 1600, split: 1 }) == [5, 4, 3, 2, 1, 0, 11, 10, 9, 8, 7, 6]
  expect chain(Cuts { level: 1600, split: 5 }) == [1, 8, 4, 11, 6, 2, 9, 5, 0, 7, 3, 10]
}

test "the chain has every pupil once, wherever the short cut is" {
  split: Split = each(1..column_count)
  expect chain(Cuts { level: 1600, split }).sorted() == [0, 1, 2, 3, 4, 5, 6, 7, 8, 9, 10, 11]
}

test "a pupil can be moved clear of the cut, but not out of the picture" {
  var design = class_in_a_row
  expect design.depth(0) == 650
  design.move_pupil(0, -500)
  expect design.pupils[0].top == 150 and design.depth(0) == 1300
  design.move_pupil(0, 9000)
  expect design.pupils[0].top == 1650 and design.depth(0) == 0
}

test "a name that's only spaces gets a number, whichever keyboard typed them" {
  var design = class_in_a_row
  design.pupils[0].name = each("", " ", "\u{3000}", "\u{a0} ")
  expect design.name_of(0) == "Pupil 1"
}
