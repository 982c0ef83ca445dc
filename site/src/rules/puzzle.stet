// What it takes for a design to be finished.
import ./body { Build, Depth, Part }
import ./cuts { Arrangement, Column, column_width, columns }
import ./design { Design, PupilId, column_of, empty_column, pupil_in }
import ./joins { head_count, join_at }
import ./paper {
  has_face, heads_shown, is_a_little_shorter, is_cut, is_neat, keeps_the_rules, length_shown,
  lower_side_is_neat, meet, shows_one_child, upper_side_is_neat,
}

// Only the swapped picture has to be looked at, since the printed one is drawn in one go.
pub fn is_finished(design: Design) -> Bool {
  columns.all(column => join_at(design, :swapped, column).fault() is none)
}

// A finished design. Nothing else is shown as the trick, explained or printed.
pub type Puzzle { pub readonly design: Design }
  claim is_finished(@design)
  claim head_count(@design, :printed) == 12 and head_count(@design, :swapped) == 13
  claim every arrangement: Arrangement {
    every id: PupilId {
      every part: Part { is_neat(@design, arrangement, id, part) }
    }
  }
  claim every id: PupilId { has_face(@design, :printed, column_of(id)) }
  claim every column: Column { has_face(@design, :swapped, column) }

pub fn Puzzle.of(take design: Design) -> Puzzle? {
  claim (result is not none) == is_finished(design)
  claim if result is some(puzzle) { puzzle.design == design }

  if not is_finished(design) { return none }
  prove every arrangement: Arrangement {
    every id: PupilId {
      every part: Part { is_neat(design, arrangement, id, part) }
    }
  } by {
    finished_is_neat(design, arrangement, id, part)
  }

  prove every column: Column { has_face(design, :swapped, column) } by {
    finished_has_face(design, column)
  }

  Puzzle { design }
}

// The trick, without the page's own count. As printed, twelve columns have a child each and the
// other has nothing of anyone. After the swap, all thirteen have a child.
pub proof fn a_child_appears(puzzle: Puzzle, arrangement: Arrangement, column: Column) {
  spec design = puzzle.design
  claim if arrangement == :printed and column == empty_column {
    length_shown(design, arrangement, column, 0, 1300) == 0
  } else {
    shows_one_child(design, arrangement, column) and heads_shown(design, arrangement, column) == 1
  }

  prove columns[column] == column
}

// The page accepts every design that keeps the rules on paper, and no other.
pub proof fn finished_means_keeping_the_rules(design: Design) {
  claim is_finished(design) == keeps_the_rules(design)

  if is_finished(design) {
    prove every id: PupilId {
      every part: Part { is_neat(design, :swapped, id, part) }
    } by {
      finished_is_neat(design, :swapped, id, part)
    }

    prove every column: Column {
      is_a_little_shorter(design, column) and has_face(design, :swapped, column)
    } by {
      finished_has_face(design, column)
    }
  }

  if keeps_the_rules(design) {
    prove every column: Column {
      every part: Part { join_at(design, :swapped, column).part_fault(part) is none }
    } by {
      neat_part_has_no_fault(design, column, part)
    }
  }
}

// Even in a draft, no fault is found with a part whose sides meet or end naturally on the paper.
pub proof fn neat_part_has_no_fault(design: Design, column: Column, part: Part) {
  require if pupil_in(design.cuts.column_over(column, :swapped)) is some(upper) {
    upper_side_is_neat(design, :swapped, upper, part)
  }

  require if pupil_in(column) is some(lower) { lower_side_is_neat(design, :swapped, lower, part) }
  claim join_at(design, :swapped, column).part_fault(part) is none
}

// The long cut passes at least 3 cm below the top of every head, and the picture's edge at least
// 15 cm above it, so both miss a topknot. The cut misses what the pupils stand on, too.
pub proof fn scissors_miss_every_topknot(puzzle: Puzzle, id: PupilId) {
  spec top = puzzle.design.pupils[id].top
  claim top >= 150 and top + 30 <= puzzle.design.cuts.level <= top + 1300 - 30

  home = column_of(id)
  landing = puzzle.design.cuts.column_under(home, :swapped)
  prove columns[home] == home and columns[landing] == landing
}

// Only the long cut can go through anyone. However wide a part is made, it stays inside its column,
// and the short cut runs between columns. A span is in half millimeters, from the column's middle.
pub proof fn short_cut_misses_everyone(build: Build, part: Part, depth: Depth) {
  spec span = build.span_at(part, depth)
  claim -column_width < span.left and span.right < column_width
}

proof fn finished_has_face(design: Design, column: Column) {
  require is_finished(design)
  claim has_face(design, :swapped, column)

  prove columns[column] == column
}

proof fn finished_is_neat(design: Design, arrangement: Arrangement, id: PupilId, part: Part) {
  require is_finished(design)
  claim is_neat(design, arrangement, id, part)

  // As printed, each half meets its own other half.
  if arrangement == :printed { return }

  home = column_of(id)
  landing = design.cuts.column_under(home, :swapped)
  joins_fit(design, home, part)
  joins_fit(design, landing, part)
  if pupil_in(design.cuts.column_over(home, :swapped)) is some(upper) {
    partners_meet(design, part, upper, id)
  }

  if pupil_in(landing) is some(lower) { partners_meet(design, part, id, lower) }
}

proof fn joins_fit(design: Design, column: Column, part: Part) {
  require is_finished(design)
  claim join_at(design, :swapped, column).part_fault(part) is none

  prove columns[column] == column
}

// Equal widths are enough to line up the edges, since ears hang on the head and arms on the body.
proof fn partners_meet(design: Design, part: Part, upper: PupilId, lower: PupilId) {
  require is_finished(design)
  require design.cuts.column_over(column_of(lower), :swapped) == column_of(upper)
  claim if is_cut(design, upper, part) and is_cut(design, lower, part) {
    meet(design, :swapped, part, upper, lower)
  }

  joins_fit(design, column_of(lower), part)
  joins_fit(design, column_of(lower), :head)
  joins_fit(design, column_of(lower), :body)
}
