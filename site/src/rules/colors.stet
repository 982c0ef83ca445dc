// A join can fit perfectly and still give the trick away, if the color changes at the cut.
import ./body { Depth }
import ./design { Design, PupilId, chain }
import ./look { Surface }

// The depths between which each surface shows.
pub table Patch | surface: Surface | top: Depth | bottom: Depth {
  hair          | :hair            | 0          | 230
  face          | :skin            | 145        | 440
  sweater       | :sweater         | 440        | 880
  hands         | :skin            | 770        | 860
  trousers      | :trousers        | 880        | 1200
  shoes         | :shoes           | 1200       | 1300
}

fn Patch.is_cut_at(self, depth: Depth) -> Bool { @top < depth < @bottom }

// The runs of pupils along the chain who are all cut through this patch.
fn runs_through(design: Design, patch: Patch) -> List<List<PupilId>> {
  var runs: List<List<PupilId>> = [[]]
  for id in chain(design.cuts) {
    if patch.is_cut_at(design.depth(id)) { runs[runs.size - 1].push(id) } else { runs.push([]) }
  }

  runs.filter(run => run.size > 1)
}

// Gives each run one color. If the favorite is in it, theirs is used, so that a color which the
// maker has just chosen isn't painted over.
pub fn match_colors(edit design: Design, favorite: PupilId? = none) {
  claim only_colors_differ(old design, design)

  for patch in Patch.all {
    runs = runs_through(design, patch)
    for run in runs {
      leader = run.first_where(id => favorite == id) else run[0]
      crayon = design.pupils[leader].look.crayon(patch.surface)
      for id in run { design.pupils[id].look.set_crayon(patch.surface, crayon) }
    }
  }
}

pub fn colors_match(design: Design) -> Bool {
  var matched = copy design
  match_colors(edit matched)
  matched == design
}

// The depth at which a bobble hat's brim ends.
const hat_bottom = 184

// A bobble hat comes down over the hair, so the cut can go through it. It's always red, and no
// crayon will match it to the hair that it meets.
pub fn hat_meets_hair(design: Design) -> Bool {
  for run in runs_through(design, :hair) {
    for place in 1..run.size {
      (upper, lower) = (run[place - 1], run[place])
      if wears_hat(design, upper) == wears_hat(design, lower) { continue }
      wearer = if wears_hat(design, upper) { upper } else { lower }
      if design.depth(wearer) < hat_bottom { return true }
    }
  }

  false
}

fn wears_hat(design: Design, id: PupilId) -> Bool { design.pupils[id].look.hairdo == :bobble_hat }

spec fn only_colors_differ(before: Design, after: Design) -> Bool {
  before.title == after.title and before.cuts == after.cuts and every id: PupilId {
    (was, now) = (before.pupils[id], after.pupils[id])
    was.name == now.name
      and was.top == now.top
      and was.build == now.build
      and was.look.hairdo == now.look.hairdo
      and was.look.face == now.look.face
      and was.look.pattern == now.look.pattern
  }
}
