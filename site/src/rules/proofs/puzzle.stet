// Goes from joins that have no fault to what lies on the paper.
part of puzzle

proof fn finished_has_face(design: Design, column: Column) {
  require is_finished(design)
  claim has_face(design, :swapped, column)

  prove columns[column] == column
}

proof fn finished_is_neat(design: Design, arrangement: Arrangement, id: PupilId, part: Part) {
  require is_finished(design)
  claim is_neat(design, arrangement, id, part)

  // As printed, each half meets its own other half.
  if arrangement == :printed { return }

  home = column_of(id)
  landing = design.cuts.column_under(home, :swapped)
  joins_fit(design, home, part)
  joins_fit(design, landing, part)
  if pupil_in(design.cuts.column_over(home, :swapped)) is some(upper) {
    partners_meet(design, part, upper, id)
  }

  if pupil_in(landing) is some(lower) { partners_meet(design, part, id, lower) }
}

proof fn joins_fit(design: Design, column: Column, part: Part) {
  require is_finished(design)
  claim join_at(design, :swapped, column).part_fault(part) is none

  prove columns[column] == column
}

// Equal widths are enough to line up the edges, since ears hang on the head and arms on the body.
proof fn partners_meet(design: Design, part: Part, upper: PupilId, lower: PupilId) {
  require is_finished(design)
  require design.cuts.column_over(column_of(lower), :swapped) == column_of(upper)
  claim if is_cut(design, upper, part) and is_cut(design, lower, part) {
    meet(design, :swapped, part, upper, lower)
  }

  joins_fit(design, column_of(lower), part)
  joins_fit(design, column_of(lower), :head)
  joins_fit(design, column_of(lower), :body)
}
