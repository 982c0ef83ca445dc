// Searches for heights that make all thirteen joins work. A pupil only ever meets their two
// neighbors in the chain, so the search goes along it a place at a time, and never has to go back.
import ./body { Depth, pupil_height }
import ./design { pupil_count }
import ./joins { can_join }

// A place in the chain, which has one pupil.
pub type Place = Int where 0 <= it < pupil_count

// The depths at which each place may be cut.
pub type Choices = [List<Depth>; 12]

pub fn can_work(choices: Choices) -> Bool {
  fits_under(depths_before(choices, pupil_count), pupil_height)
}

// The depths that this place has in some set of heights that works.
pub fn depths_that_work(choices: Choices, place: Place) -> List<Depth> {
  (uppers, lowers) = (depths_before(choices, place), depths_from(choices, place + 1))
  choices[place].filter(depth => fits_under(uppers, depth) and fits_over(depth, lowers))
}

// The depths that the top which lands on this place can have, if all the earlier joins work.
fn depths_before(choices: Choices, end: Int) -> List<Depth> {
  require 0 <= end <= pupil_count

  if end == 0 { return [0] }
  uppers = depths_before(choices, end - 1)
  choices[end - 1].filter(depth => fits_under(uppers, depth))
}

// The depths that this place can have, if all the later joins work. The box comes after the last.
fn depths_from(choices: Choices, start: Int) -> List<Depth> {
  require 0 <= start <= pupil_count

  if start == pupil_count { return [pupil_height] }
  lowers = depths_from(choices, start + 1)
  choices[start].filter(depth => fits_over(depth, lowers))
}

fn fits_under(uppers: [Depth], depth: Depth) -> Bool { uppers.any(upper => can_join(upper, depth)) }
fn fits_over(depth: Depth, lowers: [Depth]) -> Bool { lowers.any(lower => can_join(depth, lower)) }
