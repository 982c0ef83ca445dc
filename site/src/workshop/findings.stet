// Puts a design's faults into words, with what to do about each.
import ../rules/cuts { Column }
import ../rules/design { Design, PupilId, chain, column_of, empty_column }
import ../rules/joins { Fault, Half, join_at }
import ../units { centimeters }

// `pupil` is the one to try moving first.
pub data Finding {
  key column: Column,
  pupil: PupilId,
  is_only_width: Bool,
  place: Text,
  advice: Text,
}

// They're in the order of the chain, so that putting one right leaves those before it alone.
pub fn findings_in(design: Design) -> List<Finding> {
  var order = chain(design.cuts).map(id => column_of(id))
  order.push(empty_column)
  order.filter_map(column => finding_at(design, column))
}

pub fn finding_at(design: Design, column: Column) -> Finding? {
  join = join_at(design, :swapped, column)
  fault = try join.fault()
  (upper, lower) = (name_of(design, join.upper), name_of(design, join.lower))
  Finding {
    column,
    pupil: join.lower?.id else join.upper?.id else panic("the swap moves the empty top"),
    is_only_width: fault is :mismatch(..),
    place: "{upper else "Nobody"} on {lower else "the box"}",
    advice: advice_for(fault, upper, lower),
  }
}

fn name_of(design: Design, side: Half?) -> Text? { side.map(half => design.name_of(half.id)) }

fn advice_for(fault: Fault, upper: Text?, lower: Text?) -> Text {
  thicken = moves(lower, upper)
  thin = moves(upper, lower)
  match fault {
    :repeats(length) => "The same {centimeters(length)} shows twice. {thicken}"
    :too_thin(_) => "There's next to no sliver to lend. {thicken}"
    :too_thick(sliver) => "A missing {centimeters(sliver)} is too much to hide. {thin}"
    :nothing_below(:ears) => "Half of each ear is left. Move {upper else "them"} a little."
    :nothing_above(:ears) => "Half of each ear is left. Move {lower else "them"} a little."
    :nothing_below(part) => "Nothing meets the {part.name} above the cut. {thin}"
    :nothing_above(part) => "Nothing meets the {part.name} below the cut. {thin}"
    :missing(features) => {
      names = features.map(feature => "the {feature.name}").join(" and ")
      "This child is missing {names}. {thin}"
    }
    :mismatch(part, above, below) =>
      "At the {part.name}, {centimeters(above)} meets {centimeters(below)}."
  }
}

fn moves(to_raise: Text?, to_lower: Text?) -> Text {
  match (to_raise, to_lower) {
    (some(up), some(down)) => "Raise {up}, or lower {down}."
    (some(up), none) => "Raise {up}."
    (none, some(down)) => "Lower {down}."
    (none, none) => ""
  }
}
