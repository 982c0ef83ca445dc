// Designs for tests to try. A generated Design is next to never finished, so these start from one
// that is, and wander off.
import random
import ./body { Part }
import ./cuts { columns, highest_level, lowest_level }
import ./design { Design, chain, pupil_count }
import ./joins { join_at }
import ./look { Face, Hairdo, Pattern, Surface, crayon_count }
import ./sample { class_in_a_row }
import ./solver { move_to_usual_height }
import ./widths { match_widths }

// Any cuts, looks and widths, and heights that may be at any millimeter that works.
pub fn finished_design(seed: u32) -> Design {
  var dice = random.new(seed), design = class_in_a_row
  design.cuts.level = highest_level + dice.below(lowest_level - highest_level + 1)
  design.cuts.split = 1 + dice.below(12)
  for edit pupil in design.pupils {
    pupil.look.hairdo = Hairdo.all[dice.below(Hairdo.all.size)]
    pupil.look.face = Face.all[dice.below(Face.all.size)]
    pupil.look.pattern = Pattern.all[dice.below(Pattern.all.size)]
    for surface in Surface.all { pupil.look.set_crayon(surface, dice.below(crayon_count)) }
    for part in Part.all {
      pupil.build.set_width(part, part.narrowest() + dice.below(2 * part.taper + 1))
    }
  }

  for id in 0..pupil_count { move_to_usual_height(edit design, id) }
  for _ in 0..400 {
    id = dice.below(pupil_count)
    top = design.pupils[id].top
    design.move_pupil(id, top - 120 + dice.below(241))
    if not only_widths_are_wrong(design) { design.move_pupil(id, top) }
  }

  match_widths(edit design)
  design
}

fn only_widths_are_wrong(design: Design) -> Bool {
  columns.all(column => join_at(design, :swapped, column).fault() is none | some(:mismatch(..)))
}

// A finished design after a few careless moves, some small and some right across the picture.
pub fn draft_design(seed: u32) -> Design {
  var dice = random.new(~seed), design = finished_design(seed)
  for _ in 0..=dice.below(24) {
    id = dice.below(pupil_count)
    reach = [30, 100, 300, 3000][dice.below(4)]
    design.move_pupil(id, design.pupils[id].top - reach + dice.below(2 * reach + 1))
  }

  design
}

// A draft with all but three pupils pinned, where they can most often stay. The three are near each
// other in the chain. Most of these are in whole centimeters, as the workshop's own are.
pub fn pinned_design(seed: u32) -> Design {
  var dice = random.new(~seed), design = finished_design(seed)
  grain = [10, 10, 10, 1][dice.below(4)]
  design.cuts.level = design.cuts.level / grain * grain
  for edit pupil in design.pupils {
    pupil.top = pupil.top / grain * grain
    pupil.is_pinned = true
  }

  var place = dice.below(pupil_count)
  for _ in 0..3 {
    id = chain(design.cuts)[place % pupil_count]
    design.pupils[id].is_pinned = false
    reach = [3, 10, 300][dice.below(3)]
    design.move_pupil(id, design.pupils[id].top + 10 * (dice.below(2 * reach + 1) - reach))
    place += [1, 1, 2][dice.below(3)]
  }

  design
}
