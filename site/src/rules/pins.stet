// What the pins leave open.
import ./body { Depth, pupil_height }
import ./design { Design, PupilId, chain, pupil_count }
import ./search { Choices, Place, can_work, depths_that_work }

// Heights are searched in whole centimeters.
pub const height_step = 10

// Whether some finished design keeps the pins and the cuts.
pub fn can_finish(design: Design) -> Bool { can_work(choices_in(design)) }

// Every height that some finished design gives this pupil, from the least to the greatest. The
// other pinned pupils stay where they are, and this one's own pin is ignored.
pub fn band(take design: Design, id: PupilId) -> List<Depth> {
  design.pupils[id].is_pinned = false
  depths_that_work(choices_in(design), place_of(design, id))
}

pub type Clash = alone(PupilId) | pair(PupilId, PupilId)

// The first pin that can't work even alone, or else the first two that can't work together.
pub fn first_clash(design: Design) -> Clash? {
  if can_finish(design) { return none }
  for id in 0..pupil_count {
    if pins_clash(design, id, id) { return :alone(id) }
  }

  for earlier in 0..pupil_count {
    for later in earlier + 1..pupil_count {
      if pins_clash(design, earlier, later) { return :pair(earlier, later) }
    }
  }

  // Pins part the chain into lengths that don't affect each other, so one of those must be at
  // fault.
  panic("a length of the chain has no more than two pins")
}

fn pins_clash(design: Design, first: PupilId, second: PupilId) -> Bool {
  design.pupils[first].is_pinned
    and design.pupils[second].is_pinned
    and not can_finish(with_only_these_pins(design, first, second))
}

fn with_only_these_pins(take design: Design, first: PupilId, second: PupilId) -> Design {
  for id in 0..pupil_count { design.pupils[id].is_pinned = id == first or id == second }
  design
}

pub fn place_of(design: Design, id: PupilId) -> Place {
  chain(design.cuts).find(id) else panic("the chain has every pupil")
}

pub fn choices_in(design: Design) -> Choices {
  var choices: Choices = [heights_with_room(design); 12]
  for place, id in chain(design.cuts) {
    if design.pupils[id].is_pinned { choices[place] = [design.depth(id)] }
  }

  choices
}

fn heights_with_room(design: Design) -> List<Depth> {
  var heights = List<Depth>()
  for depth in 0..=pupil_height by height_step {
    if design.least_depth() <= depth <= design.greatest_depth() { heights.push(depth) }
  }

  heights
}
