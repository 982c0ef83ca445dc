// The search adds up a cost along the chain, and README.md by pupils and by columns.
part of solver

spec fn starts_from(goal: Goal, design: Design) -> Bool {
  every place: Place {
    goal.starts[place] == design.cuts.level - design.pupils[chain(design.cuts)[place]].top
  }
}

spec fn cost_of_pupil(before: Design, after: Design, id: PupilId) -> Int {
  (after.pupils[id].top - before.pupils[id].top).abs()
    + if is_short_of_face(after, column_of(id)) { 50 } else { 0 }
}

proof fn cost_goes_along_the_chain(before: Design, after: Design, goal: Goal, steps: Steps) {
  require after.cuts == before.cuts and starts_from(goal, before)
  require stands_on(after, steps) and joins_work(steps)
  claim cost_of_finishing(before, after) == cost_before(goal, steps, pupil_count)

  joins_follow_the_chain(after, steps)
  order = chain(after.cuts)
  costs = range_list(0, 12).map(id => cost_of_pupil(before, after, id))
  prove not is_short_of_face(after, empty_column)
  cost_goes_by_pupils(before, after, costs)
  prove every place: Place {
    cost_before(goal, steps, place + 1) == cost_before(goal, steps, place) + costs[order[place]]
  }

  cost_goes_by_places(goal, steps, order, costs, pupil_count)
  order_keeps_a_sum(order, costs)
}

proof fn cost_goes_by_pupils(before: Design, after: Design, costs: [Int]) {
  require not is_short_of_face(after, empty_column)
  require costs.size == 12 and every id: PupilId { costs[id] == cost_of_pupil(before, after, id) }
  claim cost_of_finishing(before, after) == costs.sum()

  prove every end in 0..=12 {
    costs[..end].sum()
      == range_list(0, end).sum(id => (after.pupils[id].top - before.pupils[id].top).abs())
        + 50 * range_list(0, if end <= 6 { end } else { end + 1 })
          .count(column => is_short_of_face(after, column))
  }
}

proof fn cost_goes_by_places(goal: Goal, steps: Steps, order: [PupilId], costs: [Int], end: Int) {
  require order.size == 12 and costs.size == 12 and 0 <= end <= 12
  require every place: Place {
    cost_before(goal, steps, place + 1) == cost_before(goal, steps, place) + costs[order[place]]
  }

  claim cost_before(goal, steps, end) == order[..end].sum(id => costs[id])

  if end > 0 { cost_goes_by_places(goal, steps, order, costs, end - 1) }
}

proof fn order_keeps_a_sum(order: [PupilId], costs: [Int]) {
  require order.size == costs.size
  require every id in order { id < costs.size }
  require every id in 0..costs.size { order.has(id) }
  require every later in 0..order.size {
    every earlier in 0..later { order[earlier] != order[later] }
  }

  claim order.sum(id => costs[id]) == costs.sum()

  last = costs.size - 1
  if last >= 0 and order.find(last) is some(place) {
    order_keeps_a_sum(order.without(place), costs[..last])
    sum_same(order.without(place), id => costs[id], id => costs[..last][id])
  }
}
