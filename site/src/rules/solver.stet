// Finishes a design for a maker who is stuck.
import ./body { Part, pupil_height, usual_build }
import ./cuts { Column }
import ./design { Design, PupilId, chain, keeps_the_pins, pupil_count, pupil_in }
import ./joins { join_at }
import ./puzzle { is_finished }
import ./widths { match_widths }

// How deep to cut each pupil along the chain. The third cut goes through the eyes and the fourth
// through the smile, so that all thirteen children get some of each.
const staircase = [50, 140, 260, 380, 480, 600, 720, 840, 940, 1040, 1140, 1240]

pub fn place_pupil(edit design: Design, id: PupilId) {
  claim design.cuts == old design.cuts and is_placed(design, id)
  claim is_the_same_class(old design, design)
  claim every other: PupilId {
    other == id or design.pupils[other] == (old design).pupils[other]
  }

  place = chain(design.cuts).find(id) else panic("the chain has every pupil")
  design.move_pupil(id, design.cuts.level - staircase[place])
}

// The opposite of solving. Everyone has their usual widths, and whoever isn't pinned stands level,
// and is cut through the middle.
pub fn line_up(edit design: Design) {
  claim design.cuts == old design.cuts and is_the_same_class(old design, design)
  claim keeps_the_pins(old design, design)

  for id in 0..pupil_count {
    design.move_pupil(id, design.cuts.level - pupil_height / 2)
    design.pupils[id].build = usual_build
  }
}

// Only heights and widths change, so a color may then change at the cut.
pub fn solved(take design: Design) -> Design {
  claim is_finished(result) and result.cuts == old design.cuts
  claim is_the_same_class(old design, result)

  for id in 0..pupil_count { place_pupil(edit design, id) }

  match_widths(edit design)
  prove every column: Column { join_at(design, :swapped, column).fault() is none } by {
    staircase_fits(design, column)
  }

  design
}

// The maker's names, outfits and colors are all still there.
spec fn is_the_same_class(before: Design, after: Design) -> Bool {
  before.title == after.title and every id: PupilId {
    (was, now) = (before.pupils[id], after.pupils[id])
    was.name == now.name and was.look == now.look
  }
}

spec fn is_placed(design: Design, id: PupilId) -> Bool {
  every place in 0..pupil_count {
    if chain(design.cuts)[place] == id { design.depth(id) == staircase[place] }
  }
}

// A join is between two neighboring steps of the staircase, or at one of its ends.
proof fn staircase_fits(design: Design, column: Column) {
  require every id: PupilId { is_placed(design, id) }
  require every part: Part {
    join_at(design, :swapped, column).part_fault(part) is not some(:mismatch(..))
  }

  claim join_at(design, :swapped, column).fault() is none

  order = chain(design.cuts)
  join = join_at(design, :swapped, column)
  if pupil_in(column) is some(id) and order.find(id) is some(place) {
    prove join.lower_depth() == staircase[place]
    prove join.upper_depth() == if place == 0 { 0 } else { staircase[place - 1] }
  } else {
    prove join.lower is none and join.upper_depth() == staircase[pupil_count - 1]
  }
}
