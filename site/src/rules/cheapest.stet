// Picks the heights that work and cost least. Costs are in millimeters, like every length.
import ./body { Depth, pupil_height }
import ./design { pupil_count }
import ./joins { can_join, has_thin_face }
import ./search { Choices, Place }

const thin_face_cost = 50

// How deep each place along the chain is cut.
pub type Steps = [Depth; 12]

// `starts` has how far each place's head is above the cut now, which may be further than a pupil is
// tall, or below it. Ties are settled by `usual`, and then by the places in `printed_order`.
pub data Goal { starts: [Int; 12], usual: Steps, printed_order: [Place; 12] }

// Heights for the first so many places, with zeros for the rest.
data Way { steps: Steps, cost: Int, from_usual: Int }

pub fn cheapest(choices: Choices, goal: Goal) -> Steps? {
  ways = best_ways(choices, goal, pupil_count)

  // The child on the box has a whole face, and so adds no cost.
  whole = ways.filter(way => can_join(way.steps[pupil_count - 1], pupil_height))
  best_of(whole, goal)?.steps
}

// For each depth that the place before `end` can have, the best way to get there. Whatever comes
// next adds the same to every such way, so none of the others can overtake it.
fn best_ways(choices: Choices, goal: Goal, end: Int) -> List<Way> {
  require 0 <= end <= pupil_count

  if end == 0 { return [Way { steps: [0; 12], cost: 0, from_usual: 0 }] }
  shorter = best_ways(choices, goal, end - 1)
  choices[end - 1].filter_map(depth => {
    best_of(shorter.filter_map(way => extended(way, goal, end - 1, depth)), goal)
  })
}

fn extended(take way: Way, goal: Goal, place: Place, depth: Depth) -> Way? {
  upper = if place == 0 { 0 } else { way.steps[place - 1] }
  if not can_join(upper, depth) { return none }
  way.steps[place] = depth
  way.cost += (depth - goal.starts[place]).abs()
  if has_thin_face(upper, depth) { way.cost += thin_face_cost }
  way.from_usual += (depth - goal.usual[place]).abs()
  way
}

fn best_of(ways: [Way], goal: Goal) -> Way? {
  ways.min_by(way => (way.cost, way.from_usual, goal.printed_order.map(place => way.steps[place])))
}
