// What it takes for a design to be finished.
import ./body { Build, Depth, Part }
import ./cuts { Arrangement, Column, column_width, columns }
import ./design { Design, PupilId, column_of, empty_column, pupil_in }
import ./joins { head_count, join_at }
import ./paper {
  has_face, heads_shown, is_a_little_shorter, is_cut, is_neat, keeps_the_rules, length_shown,
  lower_side_is_neat, meet, shows_one_child, upper_side_is_neat,
}

part proofs/puzzle

// Only the swapped picture has to be looked at, since the printed one is drawn in one go.
pub fn is_finished(design: Design) -> Bool {
  columns.all(column => join_at(design, :swapped, column).fault() is none)
}

// A finished design. Nothing else is shown as the trick, explained or printed.
pub type Puzzle { pub readonly design: Design }
  claim is_finished(@design)
  claim head_count(@design, :printed) == 12 and head_count(@design, :swapped) == 13
  claim every arrangement: Arrangement {
    every id: PupilId {
      every part: Part { is_neat(@design, arrangement, id, part) }
    }
  }
  claim every id: PupilId { has_face(@design, :printed, column_of(id)) }
  claim every column: Column { has_face(@design, :swapped, column) }

pub fn Puzzle.of(take design: Design) -> Puzzle? {
  claim (result is not none) == is_finished(design)
  claim if result is some(puzzle) { puzzle.design == design }

  if not is_finished(design) { return none }
  prove every arrangement: Arrangement {
    every id: PupilId {
      every part: Part { is_neat(design, arrangement, id, part) }
    }
  } by {
    finished_is_neat(design, arrangement, id, part)
  }

  prove every column: Column { has_face(design, :swapped, column) } by {
    finished_has_face(design, column)
  }

  Puzzle { design }
}

// The trick, without the page's own count. As printed, twelve columns have a child each and the
// other has nothing of anyone. After the swap, all thirteen have a child.
pub proof fn a_child_appears(puzzle: Puzzle, arrangement: Arrangement, column: Column) {
  spec design = puzzle.design
  claim if arrangement == :printed and column == empty_column {
    length_shown(design, arrangement, column, 0, 1300) == 0
  } else {
    shows_one_child(design, arrangement, column) and heads_shown(design, arrangement, column) == 1
  }

  prove columns[column] == column
}

// The page accepts every design that keeps the rules on paper, and no other.
pub proof fn finished_means_keeping_the_rules(design: Design) {
  claim is_finished(design) == keeps_the_rules(design)

  if is_finished(design) {
    prove every id: PupilId {
      every part: Part { is_neat(design, :swapped, id, part) }
    } by {
      finished_is_neat(design, :swapped, id, part)
    }

    prove every column: Column {
      is_a_little_shorter(design, column) and has_face(design, :swapped, column)
    } by {
      finished_has_face(design, column)
    }
  }

  if keeps_the_rules(design) {
    prove every column: Column {
      every part: Part { join_at(design, :swapped, column).part_fault(part) is none }
    } by {
      neat_part_has_no_fault(design, column, part)
    }
  }
}

// Even in a draft, no fault is found with a part whose sides meet or end naturally on the paper.
pub proof fn neat_part_has_no_fault(design: Design, column: Column, part: Part) {
  require if pupil_in(design.cuts.column_over(column, :swapped)) is some(upper) {
    upper_side_is_neat(design, :swapped, upper, part)
  }

  require if pupil_in(column) is some(lower) { lower_side_is_neat(design, :swapped, lower, part) }
  claim join_at(design, :swapped, column).part_fault(part) is none
}

// The long cut passes at least 3 cm below the top of every head, and the picture's edge at least
// 15 cm above it, so both miss a topknot. The cut misses what the pupils stand on, too.
pub proof fn scissors_miss_every_topknot(puzzle: Puzzle, id: PupilId) {
  spec top = puzzle.design.pupils[id].top
  claim top >= 150 and top + 30 <= puzzle.design.cuts.level <= top + 1300 - 30

  home = column_of(id)
  landing = puzzle.design.cuts.column_under(home, :swapped)
  prove columns[home] == home and columns[landing] == landing
}

// Only the long cut can go through anyone. However wide a part is made, it stays inside its column,
// and the short cut runs between columns. A span is in half millimeters, from the column's middle.
pub proof fn short_cut_misses_everyone(build: Build, part: Part, depth: Depth) {
  spec span = build.span_at(part, depth)
  claim -column_width < span.left and span.right < column_width
}
