import ./sample { class_in_a_row }
import ./solver { place_pupil }

test "a color is handed down the chain for as long as the cut stays in its patch" {
  var design = class_in_a_row
  for id in 0..12 { place_pupil(edit design, id) }
  design.pupils[2].look.set_crayon(:sweater, 0)
  design.pupils[0].look.set_crayon(:trousers, 3)
  expect not colors_match(design)

  match_colors(edit design)
  expect colors_match(design)

  // Gus, Cleo, Juno and Finn are cut through their sweaters, and Ada, Hana and Dev their trousers.
  expect design.pupils.map(it => it.look.crayon(:sweater)) == [2, 3, 4, 0, 5, 4, 4, 1, 0, 4, 3, 2]
  expect design.pupils.map(it => it.look.crayon(:trousers)) == [3, 2, 4, 3, 3, 2, 1, 3, 1, 5, 0, 4]
}
