// Two pupils trade places. A height and its widths belong to the place, so no join is disturbed.
import ./cuts { Arrangement, Column }
import ./design { Design, Pupil, PupilId, keeps_the_pins }
import ./joins { join_at }
import ./look { Look }
import ./puzzle { is_finished }

// A pinned pupil never moves, not even to another place at the same height.
pub fn can_trade(design: Design, one: PupilId, other: PupilId) -> Bool {
  not design.pupils[one].is_pinned and not design.pupils[other].is_pinned
}

pub fn traded(design: Design, one: PupilId, other: PupilId) -> Design {
  claim if design.pupils[one].is_pinned or design.pupils[other].is_pinned {
    result == design
  } else {
    who(result.pupils[one]) == who(design.pupils[other])
      and who(result.pupils[other]) == who(design.pupils[one])
  }

  claim result.title == design.title and result.cuts == design.cuts
  claim every id: PupilId {
    (was, now) = (design.pupils[id], result.pupils[id])
    now.top == was.top and now.build == was.build and (id == one or id == other or now == was)
  }

  // keeps_the_pins isn't enough here, since it would let another child take over a pinned place.
  claim keeps_the_pins(design, result)
  claim every id: PupilId {
    not design.pupils[id].is_pinned or result.pupils[id] == design.pupils[id]
  }

  var after = design
  if not can_trade(design, one, other) { return after }
  (first, second) = (design.pupils[one], design.pupils[other])
  after.pupils[one] = Pupil { ..first, name: second.name, look: second.look }
  after.pupils[other] = Pupil { ..second, name: first.name, look: first.look }
  after
}

spec fn who(pupil: Pupil) -> (Text, Look) { (pupil.name, pupil.look) }

// Any name and outfit is in the class as many times as before, even if there are twins.
pub proof fn a_trade_loses_nobody(design: Design, one: PupilId, other: PupilId, child: Pupil) {
  spec after = traded(design, one, other)
  claim after.pupils.count(pupil => who(pupil) == who(child))
    == design.pupils.count(pupil => who(pupil) == who(child))
  claim traded(after, one, other) == design and traded(after, other, one) == design
}

pub proof fn a_trade_keeps_every_join(design: Design, one: PupilId, other: PupilId) {
  spec after = traded(design, one, other)
  claim every arrangement: Arrangement {
    every column: Column {
      join_at(after, arrangement, column) == join_at(design, arrangement, column)
    }
  }

  claim is_finished(after) == is_finished(design)
}
