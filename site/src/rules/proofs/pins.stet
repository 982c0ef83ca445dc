// Ties the steps along the chain to the joins of a design.
part of pins

pub spec fn steps_of(design: Design) -> Steps {
  claim stands_on(design, result)

  depths = chain(design.cuts).map(id => design.depth(id))
  [
    depths[0],
    depths[1],
    depths[2],
    depths[3],
    depths[4],
    depths[5],
    depths[6],
    depths[7],
    depths[8],
    depths[9],
    depths[10],
    depths[11],
  ]
}

// A join is between two neighboring steps, or at one of their ends.
pub proof fn joins_follow_the_chain(design: Design, steps: Steps) {
  require stands_on(design, steps)
  claim every place: Place {
    join = join_at(design, :swapped, column_of(chain(design.cuts)[place]))
    join.upper_depth() == upper_at(steps, place) and join.lower_depth() == steps[place]
  }

  claim join_at(design, :swapped, empty_column).upper_depth() == steps[pupil_count - 1]
}

pub proof fn working_steps_fit(design: Design, steps: Steps, column: Column) {
  require stands_on(design, steps) and joins_work(steps)
  require every part: Part {
    join_at(design, :swapped, column).part_fault(part) is not some(:mismatch(..))
  }

  claim join_at(design, :swapped, column).fault() is none

  join = join_at(design, :swapped, column)
  joins_follow_the_chain(design, steps)
  only_widths_are_left(join)
  if pupil_in(column) is some(id) and chain(design.cuts).find(id) is some(place) {
    prove join.lower_depth() == steps[place] and join.upper_depth() == upper_at(steps, place)
  } else {
    prove column == empty_column
  }
}

proof fn finished_joins_work(design: Design, column: Column) {
  require is_finished(design)

  spec join = join_at(design, :swapped, column)
  claim can_join(join.upper_depth(), join.lower_depth())

  only_widths_are_left(join)
}

proof fn finished_steps_work(design: Design) {
  require is_finished(design)
  claim joins_work(steps_of(design))

  steps = steps_of(design)
  joins_follow_the_chain(design, steps)
  finished_joins_work(design, empty_column)

  // Each of the other twelve joins is in a pupil's own column.
  prove every place: Place { can_join(upper_at(steps, place), steps[place]) } by {
    finished_joins_work(design, column_of(chain(design.cuts)[place]))
  }
}
