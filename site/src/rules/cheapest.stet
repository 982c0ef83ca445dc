// Picks the heights that work and cost least. Costs are in millimeters, like every length.
import ./body { Depth, pupil_height }
import ./design { pupil_count }
import ./joins { can_join, has_thin_face }
import ./search { Choices, Place, Steps, upper_at, works, works_before }

const thin_face_cost = 50

// `starts` has how far each place's head is above the cut now, which may be further than a pupil is
// tall, or below it. Ties are settled by `usual`, and then by the places in `printed_order`.
pub data Goal { starts: [Int; 12], usual: Steps, printed_order: [Place; 12] }

// Heights for the first so many places, with zeros for the rest.
data Way { steps: Steps, cost: Int, from_usual: Int }

pub fn cheapest(choices: Choices, goal: Goal) -> Steps? {
  claim if result is some(best) { works(choices, best) }
  claim every steps: Steps {
    if works(choices, steps) {
      result is some(best)
        and cost_before(goal, best, pupil_count) <= cost_before(goal, steps, pupil_count)
    }
  }

  ways = best_ways(choices, goal, pupil_count)

  // The child on the box has a whole face, and so adds no cost.
  whole = ways.filter(way => can_join(way.steps[pupil_count - 1], pupil_height))
  best_of(whole, goal)?.steps
}

// For each depth that the place before `end` can have, the best way to get there. Whatever comes
// next adds the same to every such way, so none of the others can overtake it.
fn best_ways(choices: Choices, goal: Goal, end: Int) -> List<Way> {
  require 0 <= end <= pupil_count
  claim every way in result { is_sound(way, choices, goal, end) }
  claim every steps: Steps {
    if works_before(choices, steps, end) {
      any way in result { is_as_good(way, steps, goal, end) }
    }
  }

  if end == 0 { return [Way { steps: [0; 12], cost: 0, from_usual: 0 }] }
  shorter = best_ways(choices, goal, end - 1)
  choices[end - 1].filter_map(depth => best_way_to(depth, end - 1, shorter, goal))
}

fn best_way_to(depth: Depth, place: Place, shorter: [Way], goal: Goal) -> Way? {
  claim if result is some(best) {
    any way in shorter { extended(way, goal, place, depth) == best }
  }

  claim every way in shorter {
    if extended(way, goal, place, depth) is some(longer) {
      result is some(best) and best.cost <= longer.cost
    }
  }

  best_of(shorter.filter_map(way => extended(way, goal, place, depth)), goal)
}

fn extended(take way: Way, goal: Goal, place: Place, depth: Depth) -> Way? {
  claim if result is some(longer) {
    cost_before(goal, longer.steps, place) == cost_before(goal, old way.steps, place)
  }

  upper = upper_at(way.steps, place)
  if not can_join(upper, depth) { return none }
  way.steps[place] = depth
  way.cost += (depth - goal.starts[place]).abs()
  if has_thin_face(upper, depth) { way.cost += thin_face_cost }
  way.from_usual += (depth - goal.usual[place]).abs()
  way
}

fn best_of(ways: [Way], goal: Goal) -> Way? {
  claim if result is some(best) { ways.has(best) }
  claim every way in ways { result is some(best) and best.cost <= way.cost }

  ways.min_by(way => (way.cost, way.from_usual, goal.printed_order.map(place => way.steps[place])))
}

// The moves of the places before `end`, and 5 cm for each of their children who has a thin face.
pub spec fn cost_before(goal: Goal, steps: Steps, end: Int) -> Int {
  require 0 <= end <= pupil_count

  if end == 0 { return 0 }
  place = end - 1
  for_the_face = if has_thin_face(upper_at(steps, place), steps[place]) { 50 } else { 0 }
  cost_before(goal, steps, place) + (steps[place] - goal.starts[place]).abs() + for_the_face
}

spec fn is_sound(way: Way, choices: Choices, goal: Goal, end: Int) -> Bool {
  works_before(choices, way.steps, end) and way.cost == cost_before(goal, way.steps, end)
}

spec fn is_as_good(way: Way, steps: Steps, goal: Goal, end: Int) -> Bool {
  upper_at(way.steps, end) == upper_at(steps, end) and way.cost <= cost_before(goal, steps, end)
}
