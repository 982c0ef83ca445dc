// Finishes a design for a maker who is stuck.
import ./body { Part, pupil_height, usual_build }
import ./cheapest { Goal, Steps, cheapest }
import ./cuts { Column }
import ./design { Design, PupilId, chain, keeps_the_pins, pupil_count, pupil_in }
import ./joins { join_at }
import ./pins { can_finish, choices_in, place_of }
import ./puzzle { is_finished }
import ./widths { match_widths }

// The usual heights: how deep to cut each pupil along the chain. The third cut goes through the
// eyes and the fourth through the smile, so that all thirteen children get some of each.
const staircase: Steps = [50, 140, 260, 380, 480, 600, 720, 840, 940, 1040, 1140, 1240]

// Moves a pupil to their usual height.
pub fn place_pupil(edit design: Design, id: PupilId) {
  claim design.cuts == old design.cuts and (design.pupils[id].is_pinned or is_placed(design, id))
  claim is_the_same_class(old design, design) and keeps_the_pins(old design, design)
  claim every other: PupilId {
    other == id or design.pupils[other] == (old design).pupils[other]
  }

  design.move_pupil(id, design.cuts.level - staircase[place_of(design, id)])
}

// The opposite of solving. Everyone has their usual widths, and whoever isn't pinned stands level,
// and is cut through the middle.
pub fn line_up(edit design: Design) {
  claim design.cuts == old design.cuts and is_the_same_class(old design, design)
  claim keeps_the_pins(old design, design)

  for id in 0..pupil_count {
    design.move_pupil(id, design.cuts.level - pupil_height / 2)
    design.pupils[id].build = usual_build
  }
}

// The finished design that keeps the pins and the cuts, and costs least to get to from this one. If
// the pins can't work, nothing changes. Colors never do, so one may then change at the cut.
pub fn finished_from_here(take design: Design) -> Design {
  claim is_finished(result) == can_finish(old design) and result.cuts == old design.cuts
  claim is_the_same_class(old design, result) and keeps_the_pins(old design, result)

  steps = cheapest(choices_in(design), goal_in(design)) else return design
  for place, id in chain(design.cuts) { design.move_pupil(id, design.cuts.level - steps[place]) }

  match_widths(edit design)
  design
}

fn goal_in(design: Design) -> Goal {
  var goal = Goal { starts: [0; 12], usual: staircase, printed_order: [0; 12] }
  for place, id in chain(design.cuts) {
    goal.starts[place] = design.cuts.level - design.pupils[id].top
    goal.printed_order[id] = place
  }

  goal
}

// The same, but with the moves measured from the usual heights.
pub fn solved(take design: Design) -> Design {
  claim is_finished(result) == can_finish(old design) and result.cuts == old design.cuts
  claim is_the_same_class(old design, result) and keeps_the_pins(old design, result)
  claim (any pupil in old design.pupils { pupil.is_pinned }) or is_finished(result)

  if not can_finish(design) { return design }
  for id in 0..pupil_count { place_pupil(edit design, id) }

  finished_from_here(design)
}

// Moves one pupil to where solving would put them.
pub fn use_suggested_height(edit design: Design, id: PupilId) {
  claim keeps_the_pins(old design, design)

  design.move_pupil(id, solved(design).pupils[id].top)
}

// The maker's names, outfits and colors are all still there.
spec fn is_the_same_class(before: Design, after: Design) -> Bool {
  before.title == after.title and every id: PupilId {
    (was, now) = (before.pupils[id], after.pupils[id])
    was.name == now.name and was.look == now.look
  }
}

spec fn is_placed(design: Design, id: PupilId) -> Bool {
  every place in 0..pupil_count {
    if chain(design.cuts)[place] == id { design.depth(id) == staircase[place] }
  }
}

// A join is between two neighboring steps of the staircase, or at one of its ends.
pub proof fn staircase_fits(design: Design, column: Column) {
  require every id: PupilId { is_placed(design, id) }
  require every part: Part {
    join_at(design, :swapped, column).part_fault(part) is not some(:mismatch(..))
  }

  claim join_at(design, :swapped, column).fault() is none

  order = chain(design.cuts)
  join = join_at(design, :swapped, column)
  if pupil_in(column) is some(id) and order.find(id) is some(place) {
    prove join.lower_depth() == staircase[place]
    prove join.upper_depth() == if place == 0 { 0 } else { staircase[place - 1] }
  } else {
    prove join.lower is none and join.upper_depth() == staircase[pupil_count - 1]
  }
}
