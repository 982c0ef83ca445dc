import ./sample { class_in_a_row }

test "two heads meet halfway" {
  var design = class_in_a_row
  design.move_pupil(1, 1600 - 60)
  design.move_pupil(8, 1600 - 160)
  expect join_at(design, :swapped, 9).fault() == :mismatch(:head, 294, 330)

  match_widths(edit design)
  expect join_at(design, :swapped, 9).fault() is none
  expect design.pupils[1].build.width(:head) == 330 + 18
  expect design.pupils[8].build.width(:head) == 330 - 18
}

test "if one head can't reach the average, the others come further" {
  var design = class_in_a_row
  design.move_pupil(1, 1600 - 1)
  for id in [8, 4, 11] { design.move_pupil(id, 1600 - 160) }

  match_widths(edit design)
  expect design.pupils[1].build.width(:head) == Part.head.widest()
  expect join_at(design, :swapped, 9).fault() is none
}

test "widths that already match are left alone" {
  var design = class_in_a_row
  match_widths(edit design)
  expect design == class_in_a_row
}
