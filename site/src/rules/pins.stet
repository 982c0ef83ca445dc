// What the pins leave open.
import ./body { Depth, pupil_height }
import ./design { Design, PupilId, chain }
import ./search { Choices, Place, depths_that_work }

// Heights are searched in whole centimeters.
pub const height_step = 10

// Every height that some finished design gives this pupil, from the least to the greatest. The
// other pinned pupils stay where they are, and this one's own pin is ignored.
pub fn band(take design: Design, id: PupilId) -> List<Depth> {
  design.pupils[id].is_pinned = false
  depths_that_work(choices_in(design), place_of(design, id))
}

pub fn place_of(design: Design, id: PupilId) -> Place {
  chain(design.cuts).find(id) else panic("the chain has every pupil")
}

pub fn choices_in(design: Design) -> Choices {
  var choices: Choices = [heights_with_room(design); 12]
  for place, id in chain(design.cuts) {
    if design.pupils[id].is_pinned { choices[place] = [design.depth(id)] }
  }

  choices
}

fn heights_with_room(design: Design) -> List<Depth> {
  var heights = List<Depth>()
  for depth in 0..=pupil_height by height_step {
    if design.least_depth() <= depth <= design.greatest_depth() { heights.push(depth) }
  }

  heights
}
