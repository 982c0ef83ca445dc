// A join can fit perfectly and still give the trick away, if the color changes at the cut.
import ./body { Depth }
import ./design { Design, chain }
import ./look { Surface }

// The depths between which each surface shows.
pub table Patch | surface: Surface | top: Depth | bottom: Depth {
  hair          | :hair            | 0          | 230
  face          | :skin            | 145        | 440
  sweater       | :sweater         | 440        | 880
  hands         | :skin            | 770        | 860
  trousers      | :trousers        | 880        | 1200
  shoes         | :shoes           | 1200       | 1300
}

fn Patch.is_cut_at(self, depth: Depth) -> Bool { @top < depth < @bottom }

// Where a patch runs across a join, the lower pupil borrows the upper one's crayon.
pub fn match_colors(edit design: Design) {
  ids = chain(design.cuts)
  for place in 1..ids.size {
    (upper, lower) = (ids[place - 1], ids[place])
    for patch in Patch.all {
      if patch.is_cut_at(design.depth(upper)) and patch.is_cut_at(design.depth(lower)) {
        crayon = design.pupils[upper].look.crayon(patch.surface)
        design.pupils[lower].look.set_crayon(patch.surface, crayon)
      }
    }
  }
}

pub fn colors_match(design: Design) -> Bool {
  var matched = copy design
  match_colors(edit matched)
  matched == design
}
