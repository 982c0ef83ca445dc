// What the pins leave open.
import ./body { Depth, Part, pupil_height }
import ./cuts { Column }
import ./design {
  Design, PupilId, chain, column_of, empty_column, height_step, keeps_the_pins, pupil_count,
  pupil_in,
}
import ./joins { can_join, join_at, only_widths_are_left }
import ./puzzle { is_finished }
import ./search { Choices, Place, Steps, can_work, depths_that_work, upper_at, works }

part proofs/pins

// The other design is finished and keeps the pins and the cuts, and whoever isn't pinned has a
// whole number of centimeters above the cut.
pub spec fn is_a_way_to_finish(design: Design, other: Design) -> Bool {
  is_finished(other)
    and other.cuts == design.cuts
    and keeps_the_pins(design, other)
    and every pupil in other.pupils { pupil.is_pinned or (other.cuts.level - pupil.top) % 10 == 0 }
}

// Whether some finished design keeps the pins and the cuts.
pub fn can_finish(design: Design) -> Bool {
  claim result == any steps: Steps { suits(design, steps) }

  can_work(choices_in(design))
}

// Every height that some finished design gives this pupil, from the least to the greatest. The
// other pinned pupils stay where they are, and this one's own pin is ignored.
pub fn band(take design: Design, id: PupilId) -> List<Depth> {
  claim every depth: Depth {
    result.has(depth) == any steps: Steps {
      suits(unpinned(old design, id), steps) and steps[place_of(design, id)] == depth
    }
  }

  design.pupils[id].is_pinned = false
  depths_that_work(choices_in(design), place_of(design, id))
}

pub type Clash = alone(PupilId) | pair(PupilId, PupilId)

// The first pin that can't work even alone, or else the first two that can't work together.
pub fn first_clash(design: Design) -> Clash? {
  claim (result is none) == can_finish(design)
  claim if result is some(:alone(id)) {
    pin_fails_alone(design, id) and every other in 0..id { not pin_fails_alone(design, other) }
  }

  claim if result is some(:pair(earlier, later)) {
    earlier < later and pins_clash(design, earlier, later) and every first: PupilId {
      not pin_fails_alone(design, first) and every second in first + 1..pupil_count {
        comes_sooner = first < earlier or (first == earlier and second < later)
        not (comes_sooner and pins_clash(design, first, second))
      }
    }
  }

  if can_finish(design) { return none }
  for id in 0..pupil_count {
    if pin_fails_alone(design, id) { return :alone(id) }
  }

  for earlier in 0..pupil_count {
    for later in earlier + 1..pupil_count {
      if pins_clash(design, earlier, later) { return :pair(earlier, later) }
    }
  }

  // Pins part the chain into lengths that don't affect each other, so one of those must be at
  // fault.
  panic("a length of the chain has no more than two pins")
}

// This pupil is pinned, and no finished design would keep that pin even if it were the only one.
fn pin_fails_alone(design: Design, id: PupilId) -> Bool { pins_clash(design, id, id) }

// Both are pinned, and no finished design would keep those pins even if there were no others.
fn pins_clash(design: Design, first: PupilId, second: PupilId) -> Bool {
  design.pupils[first].is_pinned
    and design.pupils[second].is_pinned
    and not can_finish(with_only_these_pins(design, first, second))
}

fn with_only_these_pins(take design: Design, first: PupilId, second: PupilId) -> Design {
  claim result.cuts == old design.cuts and every id: PupilId {
    result.pupils[id].top == (old design).pupils[id].top
      and result.pupils[id].is_pinned == (id == first or id == second)
  }

  for id in 0..pupil_count { design.pupils[id].is_pinned = id == first or id == second }
  design
}

pub fn place_of(design: Design, id: PupilId) -> Place {
  claim chain(design.cuts)[result] == id

  chain(design.cuts).find(id) else panic("the chain has every pupil")
}

pub fn choices_in(design: Design) -> Choices {
  claim every steps: Steps { works(result, steps) == suits(design, steps) }

  var choices: Choices = [heights_with_room(design); 12]
  for place, id in chain(design.cuts) {
    invariant every at: Place {
      every depth: Depth {
        choices[at].has(depth)
          == if at < place {
            allows(design, chain(design.cuts)[at], depth)
          } else {
            has_room(design, depth)
          }
      }
    }

    if design.pupils[id].is_pinned { choices[place] = [design.depth(id)] }
  }

  choices
}

fn heights_with_room(design: Design) -> List<Depth> {
  claim every depth: Depth { result.has(depth) == has_room(design, depth) }

  var heights = List<Depth>()
  for depth in 0..=pupil_height by height_step {
    if design.least_depth() <= depth <= design.greatest_depth() { heights.push(depth) }
  }

  heights
}

spec fn has_room(design: Design, depth: Depth) -> Bool {
  depth % 10 == 0 and design.least_depth() <= depth <= design.greatest_depth()
}

spec fn allows(design: Design, id: PupilId, depth: Depth) -> Bool {
  if design.pupils[id].is_pinned { depth == design.depth(id) } else { has_room(design, depth) }
}

pub spec fn joins_work(steps: Steps) -> Bool {
  can_join(steps[pupil_count - 1], pupil_height)
    and every place: Place { can_join(upper_at(steps, place), steps[place]) }
}

// These depths along the chain work, and keep the design's pins.
pub spec fn suits(design: Design, steps: Steps) -> Bool {
  joins_work(steps)
    and every place: Place { allows(design, chain(design.cuts)[place], steps[place]) }
}

spec fn unpinned(design: Design, id: PupilId) -> Design {
  var changed = design
  changed.pupils[id].is_pinned = false
  changed
}

pub spec fn stands_on(design: Design, steps: Steps) -> Bool {
  every place: Place { design.depth(chain(design.cuts)[place]) == steps[place] }
}

// The page never gives up on pins that allow a finished design.
pub proof fn no_way_is_missed(design: Design, other: Design) {
  require is_a_way_to_finish(design, other)
  claim can_finish(design) and suits(design, steps_of(other))

  finished_steps_work(other)
}

// Pin a pupil inside their band and the design can be finished, and outside it, it can't.
pub proof fn the_band_tells_the_truth(design: Design, id: PupilId, pinned: Design) {
  require pinned.cuts == design.cuts and pinned.pupils[id].is_pinned
  require (pinned.cuts.level - pinned.pupils[id].top) % 10 == 0
  require every other: PupilId { other == id or pinned.pupils[other] == design.pupils[other] }
  claim band(design, id).has(pinned.depth(id)) == can_finish(pinned)

  prove every steps: Steps {
    suits(pinned, steps)
      == (suits(unpinned(design, id), steps) and steps[place_of(design, id)] == pinned.depth(id))
  }
}
