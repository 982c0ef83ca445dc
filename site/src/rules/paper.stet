// The rules in README.md, stated by where things lie on the paper. Only claims use these. They
// mustn't call the code in joins.stet, which is what they're there to check.
import ./body { Depth, Part }
import ./cuts { Arrangement, Column, column_width }
import ./design { Design, PupilId, column_of, pupil_in }

// All that README.md asks of a finished design.
pub spec fn keeps_the_rules(design: Design) -> Bool {
  parts_are_neat = every id: PupilId {
    every part: Part { is_neat(design, :swapped, id, part) }
  }

  parts_are_neat and every column: Column {
    is_a_little_shorter(design, column) and has_face(design, :swapped, column)
  }
}

// After the swap, the child in this column is from 3 to 18 cm shorter than a printed one.
pub spec fn is_a_little_shorter(design: Design, column: Column) -> Bool {
  30 <= 1300 - length_shown(design, :swapped, column, 0, 1300) <= 180
}

// A head is the top 44 cm of a pupil. A column's pieces of head are laid end to end, and every 44
// cm of them is a head. What's left over counts as one more if it's more than half a head.
pub spec fn heads_shown(design: Design, arrangement: Arrangement, column: Column) -> Int {
  length = length_shown(design, arrangement, column, 0, 440)
  length / 440 + if length % 440 > 220 { 1 } else { 0 }
}

// The column has more than half of a head, of a sweater and of a pair of legs, and no more than one
// of each. So what's counted there is a child, and not a spare head.
pub spec fn shows_one_child(design: Design, arrangement: Arrangement, column: Column) -> Bool {
  220 < length_shown(design, arrangement, column, 0, 440) <= 440
    and 220 < length_shown(design, arrangement, column, 440, 880) <= 440
    and 210 < length_shown(design, arrangement, column, 880, 1300) <= 420
}

// The child in this column has at least a centimeter of eyes, and a centimeter of mouth.
pub spec fn has_face(design: Design, arrangement: Arrangement, column: Column) -> Bool {
  eyes = length_shown(design, arrangement, column, 230, 280)
  mouth = length_shown(design, arrangement, column, 350, 410)
  eyes >= 10 and mouth >= 10
}

// What it costs to finish one design as another: all the moves, and 5 cm for each thin face.
pub spec fn cost_of_finishing(before: Design, after: Design) -> Int {
  moves = range_list(0, 12).sum(id => (after.pupils[id].top - before.pupils[id].top).abs())
  moves + 50 * range_list(0, 13).count(column => is_short_of_face(after, column))
}

// After the swap, the child in this column has under 2 cm of eyes or of mouth.
pub spec fn is_short_of_face(design: Design, column: Column) -> Bool {
  length_shown(design, :swapped, column, 230, 280) < 20
    or length_shown(design, :swapped, column, 350, 410) < 20
}

// How much a column shows of what's drawn between two depths, on its top piece and on the base.
pub spec fn length_shown(
  design: Design,
  arrangement: Arrangement,
  column: Column,
  from: Depth,
  to: Depth,
) -> Int {
  above = match pupil_in(design.cuts.column_over(column, arrangement)) {
    some(id) => design.cuts.level - (design.pupils[id].top + from)
    none => 0
  }

  below = match pupil_in(column) {
    some(id) => design.pupils[id].top + to - design.cuts.level
    none => 0
  }

  above.clamp(0, to - from) + below.clamp(0, to - from)
}

// If the cut goes through this part, each side meets a partner or is within 8 cm of being whole.
pub spec fn is_neat(design: Design, arrangement: Arrangement, id: PupilId, part: Part) -> Bool {
  upper_side_is_neat(design, arrangement, id, part)
    and lower_side_is_neat(design, arrangement, id, part)
}

pub spec fn upper_side_is_neat(
  design: Design,
  arrangement: Arrangement,
  id: PupilId,
  part: Part,
) -> Bool {
  below = design.pupils[id].top + part.bottom - design.cuts.level
  ends_naturally = part != :ears and below <= 80
  has_partner = any other: PupilId { meet(design, arrangement, part, id, other) }

  not is_cut(design, id, part) or has_partner or ends_naturally
}

pub spec fn lower_side_is_neat(
  design: Design,
  arrangement: Arrangement,
  id: PupilId,
  part: Part,
) -> Bool {
  above = design.cuts.level - (design.pupils[id].top + part.top)
  starts_naturally = part != :ears and above <= 80
  has_partner = any other: PupilId { meet(design, arrangement, part, other, id) }

  not is_cut(design, id, part) or has_partner or starts_naturally
}

pub spec fn is_cut(design: Design, id: PupilId, part: Part) -> Bool {
  design.pupils[id].top + part.top < design.cuts.level < design.pupils[id].top + part.bottom
}

// The top of one pupil has been slid over the other, and both edges of the part line up.
pub spec fn meet(
  design: Design,
  arrangement: Arrangement,
  part: Part,
  upper: PupilId,
  lower: PupilId,
) -> Bool {
  shift = design.cuts.shift(design.cuts.top_piece(column_of(upper)), arrangement)

  column_of(upper) * column_width + shift == column_of(lower) * column_width
    and is_cut(design, upper, part)
    and is_cut(design, lower, part)
    and design.pupils[upper].build.span_at(part, design.depth(upper))
      == design.pupils[lower].build.span_at(part, design.depth(lower))
}
