// Puts a design's faults into words, with what to do about each.
import ../rules/cuts { Column }
import ../rules/design { Design, PupilId, chain, column_of, empty_column, pupil_in }
import ../rules/joins { Fault, Join, join_at }
import ../units { centimeters }

// `pupil` is the one to try moving first, and `caption` names the join, as in "Ben on Ivo".
pub data Finding {
  key column: Column,
  pupil: PupilId,
  is_only_width: Bool,
  caption: Text,
  advice: Text,
}

// They're in the order of the chain, in which a pupil's two joins are next to each other.
pub fn findings_in(design: Design) -> List<Finding> {
  claim every column: Column {
    result.any(finding => finding.column == column)
      == (join_at(design, :swapped, column).fault() is not none)
  }

  var order = chain(design.cuts).map(id => column_of(id))
  order.push(empty_column)
  prove every column: Column { order.has(column) } by {
    if pupil_in(column) is some(id) { prove chain(design.cuts).has(id) and column_of(id) == column }
  }

  order.filter_map(column => finding_at(design, column))
}

pub fn finding_at(design: Design, column: Column) -> Finding? {
  claim (result is none) == (join_at(design, :swapped, column).fault() is none)
  claim if result is some(finding) { finding.column == column }

  join = join_at(design, :swapped, column)
  fault = try join.fault()
  (upper, lower) = (join.upper?.id, join.lower?.id)
  remedy = remedy_for(design, join, fault)
  first_choice = if remedy == :refit or remedy.moves(lower) { lower } else { upper }
  Finding {
    column,
    pupil: first_choice else panic("one of a join's pupils can always be moved"),
    is_only_width: fault is :mismatch(..),
    caption: "{name_of(design, upper) else "Nobody"} on {name_of(design, lower) else "the box"}",
    advice: "{complaint(fault)} {remedy.words(design)}".trim(),
  }
}

fn name_of(design: Design, pupil: PupilId?) -> Text? { pupil.map(id => design.name_of(id)) }

fn complaint(fault: Fault) -> Text {
  match fault {
    :repeats(length) => "The same {centimeters(length)} shows twice."
    :too_thin(_) => "There's next to no sliver to lend."
    :too_thick(sliver) => "A missing {centimeters(sliver)} is too much to hide."
    :nothing_below(:ears) | :nothing_above(:ears) => "Half of each ear is left."
    :nothing_below(part) => "Nothing meets the {part.name} above the cut."
    :nothing_above(part) => "Nothing meets the {part.name} below the cut."
    :missing(features) => {
      names = features.map(feature => "the {feature.name}").join(" and ")
      "This child is missing {names}."
    }
    :mismatch(part, above, below) =>
      "At the {part.name}, {centimeters(above)} meets {centimeters(below)}."
  }
}

type Remedy = refit | move_either_way(PupilId?) | move(up: PupilId?, down: PupilId?)

fn remedy_for(design: Design, join: Join, fault: Fault) -> Remedy {
  (upper, lower) = (join.upper?.id, join.lower?.id)
  match fault {
    :mismatch(..) => :refit
    :nothing_below(:ears) => :move_either_way(upper)
    :nothing_above(:ears) => :move_either_way(lower)
    :repeats(_) | :too_thin(_) => possible_moves(design, lower, upper)
    :too_thick(_) | :nothing_below(_) | :nothing_above(_) | :missing(_) =>
      possible_moves(design, upper, lower)
  }
}

// It's no use moving a pupil who is at the ceiling or the floor, or already clear of the cut.
fn possible_moves(design: Design, to_raise: PupilId?, to_lower: PupilId?) -> Remedy {
  can_rise = to_raise is some(id) and design.depth(id) < design.greatest_depth()
  can_sink = to_lower is some(id) and design.depth(id) > design.least_depth()
  :move(if can_rise { to_raise } else { none }, if can_sink { to_lower } else { none })
}

fn Remedy.moves(self, pupil: PupilId?) -> Bool {
  pupil is not none and match self {
    :refit => false
    :move_either_way(owner) => owner == pupil
    :move(up, down) => up == pupil or down == pupil
  }
}

fn Remedy.words(self, design: Design) -> Text {
  match self {
    :move_either_way(some(owner)) => "Move {design.name_of(owner)} a little."
    :move(some(up), some(down)) => "Raise {design.name_of(up)}, or lower {design.name_of(down)}."
    :move(some(up), none) => "Raise {design.name_of(up)}."
    :move(none, some(down)) => "Lower {design.name_of(down)}."
    else => ""
  }
}
