// A join can fit perfectly and still give the trick away, if the color changes at the cut.
import ./body { Depth }
import ./design { Design, PupilId, chain }
import ./look { Surface }

// The depths between which each surface shows.
pub table Patch | surface: Surface | top: Depth | bottom: Depth {
  hair          | :hair            | 0          | 230
  face          | :skin            | 145        | 440
  sweater       | :sweater         | 440        | 880
  hands         | :skin            | 770        | 860
  trousers      | :trousers        | 880        | 1200
  shoes         | :shoes           | 1200       | 1300
}

fn Patch.is_cut_at(self, depth: Depth) -> Bool { @top < depth < @bottom }

// The depth at which a bobble hat's brim ends.
const hat_bottom = 184

fn hat_is_cut(design: Design, id: PupilId) -> Bool {
  wears_hat(design, id) and design.depth(id) < hat_bottom
}

fn Patch.shows_at_cut(self, design: Design, id: PupilId) -> Bool {
  @is_cut_at(design.depth(id)) and not hat_is_cut(design, id)
}

// The runs of two or more pupils along the chain who all pass the test.
fn runs_where(design: Design, belongs: fn(PupilId) -> Bool) -> List<List<PupilId>> {
  var runs: List<List<PupilId>> = [[]]
  for id in chain(design.cuts) {
    if belongs(id) { runs[runs.size - 1].push(id) } else { runs.push([]) }
  }

  runs.filter(run => run.size > 1)
}

// Gives each run one color. If the favorite is in it, theirs is used, so that a color which the
// maker has just chosen isn't painted over.
pub fn match_colors(edit design: Design, favorite: PupilId? = none) {
  claim only_colors_differ(old design, design)

  for patch in Patch.all {
    runs = runs_where(design, id => patch.shows_at_cut(design, id))
    for run in runs {
      leader = run.first_where(id => favorite == id) else run[0]
      crayon = design.pupils[leader].look.crayon(patch.surface)
      for id in run { design.pupils[id].look.set_crayon(patch.surface, crayon) }
    }
  }
}

pub fn colors_match(design: Design) -> Bool {
  var matched = copy design
  match_colors(edit matched)
  matched == design
}

// A bobble hat comes down over the hair, so the cut can go through it. It's always red, and no
// crayon will match it to the hair that it meets.
pub fn hat_meets_hair(design: Design) -> Bool {
  for run in runs_where(design, id => Patch.hair.is_cut_at(design.depth(id))) {
    for place in 1..run.size {
      (upper, lower) = (run[place - 1], run[place])
      if wears_hat(design, upper) == wears_hat(design, lower) { continue }
      if hat_is_cut(design, upper) or hat_is_cut(design, lower) { return true }
    }
  }

  false
}

fn wears_hat(design: Design, id: PupilId) -> Bool { design.pupils[id].look.hairdo == :bobble_hat }

spec fn only_colors_differ(before: Design, after: Design) -> Bool {
  before.title == after.title and before.cuts == after.cuts and every id: PupilId {
    (was, now) = (before.pupils[id], after.pupils[id])
    was.name == now.name
      and was.top == now.top
      and was.is_pinned == now.is_pinned
      and was.build == now.build
      and was.look.hairdo == now.look.hairdo
      and was.look.face == now.look.face
      and was.look.pattern == now.look.pattern
  }
}
