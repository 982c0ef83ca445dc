// Finishes a design for a maker who is stuck.
import ./body { pupil_height, usual_build }
import ./cheapest { Goal, cheapest, cost_before }
import ./cuts { Column }
import ./design { Design, PupilId, chain, keeps_the_pins, column_of, empty_column, pupil_count }
import ./joins { has_thin_face, join_at }
import ./paper { cost_of_finishing, is_short_of_face }
import ./pins {
  can_finish, choices_in, is_a_way_to_finish, joins_follow_the_chain, joins_work, no_way_is_missed,
  place_of, stands_on, steps_of, suits, working_steps_fit,
}
import ./puzzle { is_finished }
import ./search { Place, Steps, upper_at }
import ./widths { match_widths }

part proofs/solver

// How deep solving cuts each pupil along the chain, if there are no pins. The third cut goes
// through the eyes and the fourth through the smile, so that all thirteen children get some of
// each.
const usual_heights: Steps = [50, 140, 260, 380, 480, 600, 720, 840, 940, 1040, 1140, 1240]

// A pinned pupil stays where they are.
pub fn move_to_usual_height(edit design: Design, id: PupilId) {
  claim design.cuts == old design.cuts
    and (design.pupils[id].is_pinned or is_at_usual_height(design, id))
  claim is_the_same_class(old design, design) and keeps_the_pins(old design, design)
  claim every other: PupilId {
    other == id or design.pupils[other] == (old design).pupils[other]
  }

  design.move_pupil(id, design.cuts.level - usual_heights[place_of(design, id)])
}

// The opposite of solving. Everyone has their usual widths, and whoever isn't pinned stands level,
// and is cut through the middle.
pub fn line_up(edit design: Design) {
  claim design.cuts == old design.cuts and is_the_same_class(old design, design)
  claim keeps_the_pins(old design, design)

  for id in 0..pupil_count {
    design.move_pupil(id, design.cuts.level - pupil_height / 2)
    design.pupils[id].build = usual_build
  }
}

// The finished design that keeps the pins and the cuts, and costs least to get to from this one. If
// the pins can't work, nothing changes. Colors never do, so one may then change at the cut.
pub fn finished_from_here(take design: Design) -> Design {
  claim if can_finish(old design) {
    is_a_way_to_finish(old design, result)
  } else {
    result == old design
  }

  claim is_the_same_class(old design, result)
  claim every other: Design {
    if is_a_way_to_finish(old design, other) {
      cost_of_finishing(old design, result) <= cost_of_finishing(old design, other)
    }
  }

  goal = goal_in(design)

  // Every rival is among the steps that are searched, and has the same cost there.
  prove every other: Design {
    if is_a_way_to_finish(design, other) {
      suits(design, steps_of(other))
        and cost_of_finishing(design, other) == cost_before(goal, steps_of(other), pupil_count)
    }
  } by {
    no_way_is_missed(design, other)
    cost_goes_along_the_chain(design, other, goal, steps_of(other))
  }

  steps = cheapest(choices_in(design), goal) else return design
  stand_on(edit design, steps)
  match_widths(edit design)
  prove every column: Column { join_at(design, :swapped, column).fault() is none } by {
    working_steps_fit(design, steps, column)
  }

  proof cost_goes_along_the_chain(old design, design, goal, steps)
  design
}

fn stand_on(edit design: Design, steps: Steps) {
  proved require suits(design, steps)
  claim design.cuts == old design.cuts and stands_on(design, steps)
  claim is_the_same_class(old design, design) and keeps_the_pins(old design, design)
  claim every pupil in design.pupils {
    pupil.is_pinned or (design.cuts.level - pupil.top) % 10 == 0
  }

  for id in 0..pupil_count {
    design.move_pupil(id, design.cuts.level - steps[place_of(design, id)])
  }
}

fn goal_in(design: Design) -> Goal {
  claim starts_from(result, design)

  var goal = Goal { starts: [0; 12], usual: usual_heights, printed_order: [0; 12] }
  for place, id in chain(design.cuts) {
    goal.starts[place] = design.cuts.level - design.pupils[id].top
    goal.printed_order[id] = place
  }

  goal
}

// The finished design that keeps the pins and the cuts, and costs least to get to from the usual
// heights. If the pins can't work, nothing changes.
pub fn solved(take design: Design) -> Design {
  claim if can_finish(old design) {
    is_a_way_to_finish(old design, result)
  } else {
    result == old design
  }

  claim is_the_same_class(old design, result)

  if not can_finish(design) { return design }
  for id in 0..pupil_count { move_to_usual_height(edit design, id) }

  finished_from_here(design)
}

// Moves one pupil to where solving would put them.
pub fn use_suggested_height(edit design: Design, id: PupilId) {
  claim keeps_the_pins(old design, design) and is_the_same_class(old design, design)
  claim design.pupils[id].top == solved(old design).pupils[id].top
  claim every other: PupilId {
    other == id or design.pupils[other] == (old design).pupils[other]
  }

  design.move_pupil(id, solved(design).pupils[id].top)
}

// The maker's names, outfits and colors are all still there.
spec fn is_the_same_class(before: Design, after: Design) -> Bool {
  before.title == after.title and every id: PupilId {
    (was, now) = (before.pupils[id], after.pupils[id])
    was.name == now.name and was.look == now.look
  }
}

spec fn is_at_usual_height(design: Design, id: PupilId) -> Bool {
  every place in 0..pupil_count {
    if chain(design.cuts)[place] == id { design.depth(id) == usual_heights[place] }
  }
}

// With no pins, any design can be finished.
pub proof fn the_usual_heights_work(design: Design) {
  require every pupil in design.pupils { not pupil.is_pinned }
  claim can_finish(design)

  prove suits(design, usual_heights)
}
