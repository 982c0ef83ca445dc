import ./design { pupil_in }
import ./random_designs { finished_design }
import ./sample { class_in_a_row }
import ./solver { move_to_usual_height }

test "a color is handed down the chain for as long as the cut stays in its patch" {
  var design = class_in_a_row
  for id in 0..12 { move_to_usual_height(edit design, id) }
  design.pupils[2].look.set_crayon(:sweater, 0)
  design.pupils[0].look.set_crayon(:trousers, 3)
  expect not colors_match(design)

  match_colors(edit design)
  expect colors_match(design)

  // Gus, Cleo, Juno and Finn are cut through their sweaters, and Ada, Hana and Dev their trousers.
  expect design.pupils.map(it => it.look.crayon(:sweater)) == [2, 3, 4, 0, 5, 4, 4, 1, 0, 4, 3, 2]
  expect design.pupils.map(it => it.look.crayon(:trousers)) == [3, 2, 4, 3, 3, 2, 1, 3, 1, 5, 0, 4]
}

table surfaces_at(depth: Depth) -> List<Surface> {
  1..=145     => [:hair]
  146..=229   => [:hair, :skin]
  230..=439   => [:skin]
  441..=770   => [:sweater]
  771..=859   => [:sweater, :skin]
  860..=879   => [:sweater]
  881..=1199  => [:trousers]
  1201..=1299 => [:shoes]
  else        => []
}

// A bobble hat is drawn right across the top 184 mm of the head.
fn surfaces_at_cut(design: Design, id: PupilId) -> List<Surface> {
  match (design.pupils[id].look.hairdo, design.depth(id)) {
    (:bobble_hat, 0..=183) => []
    (_, depth) => surfaces_at(depth)
  }
}

// A plain model, which looks at one join at a time.
fn a_color_changes(design: Design) -> Bool {
  for column in 0..13 {
    upper = pupil_in((column + design.cuts.split) % 13) else continue
    lower = pupil_in(column) else continue
    (above, below) = (design.pupils[upper].look, design.pupils[lower].look)
    for surface in surfaces_at_cut(design, upper) {
      is_shared = surfaces_at_cut(design, lower).has(surface)
      if is_shared and above.crayon(surface) != below.crayon(surface) { return true }
    }
  }

  false
}

test "matching leaves no color changing at the cut, and any new change is noticed" (seed: u32) {
  var design = finished_design(seed)
  match_colors(edit design)
  expect not a_color_changes(design)
  for id in 0..12 {
    for surface in Surface.all {
      var recolored = copy design
      edit look = recolored.pupils[id].look
      look.set_crayon(surface, (look.crayon(surface) + 1) % 6)
      expect colors_match(recolored) != a_color_changes(recolored)
    }
  }
}
