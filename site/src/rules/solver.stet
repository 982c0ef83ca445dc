// Finishes a design for a maker who is stuck.
import ./body { pupil_height, usual_build }
import ./colors { match_colors }
import ./design { Design, PupilId, chain, pupil_count }
import ./widths { match_widths }

// How deep to cut each pupil along the chain. The third cut goes through the eyes and the fourth
// through the smile, so that all thirteen children get some of each.
const staircase = [50, 140, 260, 380, 480, 600, 720, 840, 940, 1040, 1140, 1240]

pub fn place_pupil(edit design: Design, id: PupilId) {
  place = chain(design.cuts).find(id) else panic("the chain has every pupil")
  design.move_pupil(id, design.cuts.level - staircase[place])
}

// The opposite of solving. Everyone stands level, at their usual widths, and is cut through the
// middle.
pub fn line_up(edit design: Design) {
  for id in 0..pupil_count {
    design.move_pupil(id, design.cuts.level - pupil_height / 2)
    design.pupils[id].build = usual_build
  }
}

pub fn solved(take design: Design) -> Design {
  for id in 0..pupil_count { place_pupil(edit design, id) }
  match_widths(edit design)
  match_colors(edit design)
  design
}
