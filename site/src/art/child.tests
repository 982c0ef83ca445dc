// Compares the warning about color with the colors that a pupil is drawn in.
import ../rules/colors { colors_match }
import ../rules/design { Design, Pupil, chain, column_of }
import ../rules/joins { join_at }
import ../rules/look { Face, Hairdo, Surface }
import ../rules/sample { class_in_a_row }
import ../rules/solver { solved }
import ./crayons { crayon_box }
import ./paint { Shape, colors_across, shapes_in }

fn drawing_of(pupil: Pupil) -> List<Shape> { shapes_in(Child.html(pupil.build, pupil.look).text()) }

// Two copies of a pupil meet at this depth, and differ only in the color of one surface. Nobody
// else is cut.
fn is_warned_of(pupil: Pupil, surface: Surface, depth: Int) -> Bool {
  var design = class_in_a_row
  design.cuts.level = 1500
  for place, id in chain(design.cuts) {
    design.pupils[id] = pupil
    design.move_pupil(id, if place < 2 { 1500 - depth } else { 1500 })
    if place == 0 { design.pupils[id].look.set_crayon(surface, 0) }
  }

  not colors_match(design)
}

type Girth = narrowest | usual | widest

test "a color is warned of at just the depths where it's drawn, or up to 2 cm early at a hairline" {
  set_time_limit(120s)
  (hairdo, girth) = (each(Hairdo.all), each(Girth.all))
  var pupil = class_in_a_row.pupils[0]

  // Nothing else on a pupil has any of these colors.
  turn = Int(hairdo) + Int(girth)
  pupil.look = Look {
    hairdo,
    face: Face.all[turn % 5],
    pattern: Pattern.all[turn % 5],
    crayons: [1, 3, 3, 3, 5],
  }

  for part in Part.all {
    pupil.build.set_width(part, [part.narrowest(), part.usual_width, part.widest()][Int(girth)])
  }

  // Each row is half a millimeter below its depth.
  shapes = drawing_of(pupil)
  rows = List.filled_by(1300, depth => {
    colors = colors_across(shapes, F64(depth) + 0.5)
    Surface.all.filter(surface => colors.has(color_of(pupil.look, surface)))
  })

  // A finished design is cut at least 3 cm from the top of each head, and from each sole.
  var mistakes = List<Text>()
  for depth in 30..=1270 {
    nearby = rows[depth - 20..depth + 20].flat_map(it => it)
    is_at_hairline = nearby.has(:hair) and nearby.has(:skin)
    for surface in Surface.all {
      is_drawn = rows[depth - 1].has(surface) and rows[depth].has(surface)
      may_be_early = is_at_hairline and surface is :hair | :skin
      match (is_drawn, is_warned_of(pupil, surface, depth)) {
        (true, false) => mistakes.push("no warning for {surface.name} at {depth}")
        (false, true) if not may_be_early => mistakes.push("no {surface.name} drawn at {depth}")
        else => {}
      }
    }
  }

  expect mistakes == []
}

// The colors just above the cut and just below it, where the swap puts a top on this pupil.
fn colors_meeting(design: Design, upper: Str, lower: Str) -> (List<Text>, List<Text>) {
  id = design.pupils.find_where(it => it.name == lower) else panic("no such pupil")
  half = join_at(design, :swapped, column_of(id)).upper else panic("nobody lands there")
  expect design.name_of(half.id) == upper
  (
    colors_across(drawing_of(design.pupils[half.id]), F64(half.depth) - 0.5),
    colors_across(drawing_of(design.pupils[id]), F64(design.depth(id)) + 0.5),
  )
}

fn crayon(surface: Surface, name: Str) -> Text {
  (crayon_box(surface).first_where(it => it.name == name) else panic("no such crayon")).color
}

test "in the swapped sample, Dev's trousers meet Kit's shoes, and Juno's sleeves Finn's hands" {
  design = solved(class_in_a_row)
  (navy, red) = (crayon(:trousers, "navy"), crayon(:shoes, "red"))
  expect colors_meeting(design, "Dev", "Kit") == ([navy], [red])
  (green, peach) = (crayon(:sweater, "green"), crayon(:skin, "peach"))
  expect colors_meeting(design, "Juno", "Finn") == ([green], [peach, green, peach])
}
