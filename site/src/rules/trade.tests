import ./design { pupil_count }
import ./random_designs { draft_design }
import ./sample { class_in_a_row }

test "any two pupils trade as if they had swapped whole, and then swapped heights and widths back" (
  seed: u32,
  one: PupilId,
  other: PupilId,
) {
  design = draft_design(seed)
  var expected = copy design
  expected.pupils.swap(one, other)
  for id in 0..pupil_count {
    expected.pupils[id].top = design.pupils[id].top
    expected.pupils[id].build = design.pupils[id].build
  }

  expect traded(design, one, other) == expected
  expect traded(expected, other, one) == design
}

test "a pin stops only its own pupil from trading, even in a level row" {
  var design = class_in_a_row
  design.pupils[1].is_pinned = true
  expect traded(design, 1, 10) == design and traded(design, 10, 1) == design

  after = traded(design, 0, 2)
  expect after.pupils[..3].map(pupil => pupil.name) == ["Cleo", "Ben", "Ada"]
  expect after.pupils[1] == design.pupils[1]
}
