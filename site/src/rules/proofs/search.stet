// Steps that work up to a place can be joined to any that work on from it.
part of search

spec fn with_step(steps: Steps, place: Place, depth: Depth) -> Steps {
  var changed = steps
  changed[place] = depth
  changed
}

proof fn reaching_goes_by_steps(choices: Choices, place: Place, depth: Depth) {
  claim is_reached(choices, place + 1, depth)
    == (choices[place].has(depth)
      and any upper: Depth { is_reached(choices, place, upper) and can_join(upper, depth) })

  prove every steps: Steps {
    if works_before(choices, steps, place)
        and choices[place].has(depth)
        and can_join(upper_at(steps, place), depth) {
      is_reached(choices, place + 1, depth)
    }
  } by {
    prove works_before(choices, with_step(steps, place, depth), place + 1)
  }
}

proof fn leading_goes_by_steps(choices: Choices, place: Place, depth: Depth) {
  claim leads_on(choices, place, depth)
    == (choices[place].has(depth) and any lower: Depth {
      leads_on(choices, place + 1, lower) and can_join(depth, lower)
    })

  prove every steps: Steps {
    if works_from(choices, steps, place + 1)
        and choices[place].has(depth)
        and can_join(depth, lower_at(steps, place + 1)) {
      leads_on(choices, place, depth)
    }
  } by {
    prove works_from(choices, with_step(steps, place, depth), place)
  }
}

spec fn spliced(first: Steps, second: Steps, end: Int) -> Steps {
  require 0 <= end <= pupil_count
  claim every place: Place {
    result[place] == if place < end { first[place] } else { second[place] }
  }

  if end == 0 {
    second
  } else {
    with_step(spliced(first, second, end - 1), end - 1, first[end - 1])
  }
}

proof fn halves_make_a_whole(choices: Choices, place: Place, depth: Depth) {
  claim (any steps: Steps { works(choices, steps) and steps[place] == depth })
    == (is_reached(choices, place + 1, depth) and leads_on(choices, place, depth))

  prove every first: Steps {
    every second: Steps {
      if works_before(choices, first, place + 1)
          and works_from(choices, second, place)
          and first[place] == second[place] {
        works(choices, spliced(first, second, place))
          and spliced(first, second, place)[place] == first[place]
      }
    }
  }
}
