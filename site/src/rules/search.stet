// Searches for heights that make all thirteen joins work. A pupil only ever meets their two
// neighbors in the chain, so the search goes along it a place at a time, and never has to go back.
import ./body { Depth, pupil_height }
import ./design { pupil_count }
import ./joins { can_join }

part proofs/search

// A place in the chain, which has one pupil. Where they stand in the picture is their PupilId.
pub type Place = Int where 0 <= it < pupil_count

// The depths at which each place may be cut.
pub type Choices = [List<Depth>; 12]

// The depth at which each place is cut.
pub type Steps = [Depth; 12]

// The top that lands on a place. The first gets the empty one, and the box comes after the last.
pub fn upper_at(steps: Steps, place: Int) -> Depth {
  if place == 0 { 0 } else { steps[place - 1] }
}

spec fn lower_at(steps: Steps, place: Int) -> Depth {
  if place == pupil_count { pupil_height } else { steps[place] }
}

// Every step is among its place's choices, and all thirteen joins work.
pub spec fn works(choices: Choices, steps: Steps) -> Bool {
  works_before(choices, steps, pupil_count) and can_join(steps[pupil_count - 1], pupil_height)
}

pub spec fn works_before(choices: Choices, steps: Steps, end: Int) -> Bool {
  every place in 0..end {
    choices[place].has(steps[place]) and can_join(upper_at(steps, place), steps[place])
  }
}

spec fn works_from(choices: Choices, steps: Steps, start: Int) -> Bool {
  every place in start..pupil_count {
    choices[place].has(steps[place]) and can_join(steps[place], lower_at(steps, place + 1))
  }
}

pub fn can_work(choices: Choices) -> Bool {
  claim result == any steps: Steps { works(choices, steps) }

  fits_under(depths_before(choices, pupil_count), pupil_height)
}

// The depths that this place has in some set of heights that works.
pub fn depths_that_work(choices: Choices, place: Place) -> List<Depth> {
  claim every depth: Depth {
    result.has(depth) == any steps: Steps { works(choices, steps) and steps[place] == depth }
  }

  (uppers, lowers) = (depths_before(choices, place), depths_from(choices, place + 1))
  prove every depth: Depth {
    (any steps: Steps { works(choices, steps) and steps[place] == depth })
      == (choices[place].has(depth) and fits_under(uppers, depth) and fits_over(depth, lowers))
  } by {
    reaching_goes_by_steps(choices, place, depth)
    leading_goes_by_steps(choices, place, depth)
    halves_make_a_whole(choices, place, depth)
  }

  choices[place].filter(depth => fits_under(uppers, depth) and fits_over(depth, lowers))
}

// The depths that the top which lands on this place can have, if all the earlier joins work.
fn depths_before(choices: Choices, end: Int) -> List<Depth> {
  require 0 <= end <= pupil_count
  claim every depth: Depth { result.has(depth) == is_reached(choices, end, depth) }

  prove works_before(choices, [0; 12], 0)
  if end == 0 { return [0] }
  uppers = depths_before(choices, end - 1)
  prove every depth: Depth {
    is_reached(choices, end, depth) == (choices[end - 1].has(depth) and fits_under(uppers, depth))
  } by {
    reaching_goes_by_steps(choices, end - 1, depth)
  }

  choices[end - 1].filter(depth => fits_under(uppers, depth))
}

// The depths that this place can have, if all the later joins work.
fn depths_from(choices: Choices, start: Int) -> List<Depth> {
  require 0 <= start <= pupil_count
  claim every depth: Depth { result.has(depth) == leads_on(choices, start, depth) }

  prove works_from(choices, [0; 12], pupil_count)
  if start == pupil_count { return [pupil_height] }
  lowers = depths_from(choices, start + 1)
  prove every depth: Depth {
    leads_on(choices, start, depth) == (choices[start].has(depth) and fits_over(depth, lowers))
  } by {
    leading_goes_by_steps(choices, start, depth)
  }

  choices[start].filter(depth => fits_over(depth, lowers))
}

fn fits_under(uppers: [Depth], depth: Depth) -> Bool { uppers.any(upper => can_join(upper, depth)) }
fn fits_over(depth: Depth, lowers: [Depth]) -> Bool { lowers.any(lower => can_join(depth, lower)) }

spec fn is_reached(choices: Choices, end: Int, depth: Depth) -> Bool {
  any steps: Steps {
    works_before(choices, steps, end) and upper_at(steps, end) == depth
  }
}

spec fn leads_on(choices: Choices, start: Int, depth: Depth) -> Bool {
  any steps: Steps {
    works_from(choices, steps, start) and lower_at(steps, start) == depth
  }
}
