// Hides mismatched joins, by making the parts that are cut a little wider or narrower.
import ./body { Part }
import ./cuts { Arrangement, Column }
import ./design { Design, Pupil, PupilId, keeps_the_pins, pupil_count }
import ./joins { join_at }

// Adjusts widths until every part that meets its like at the cut is a perfect fit.
pub fn match_widths(edit design: Design) {
  claim only_widths_differ(old design, design) and keeps_the_pins(old design, design)
  claim every part: Part { cuts_agree(design, part) }
  claim every arrangement: Arrangement {
    every column: Column {
      every part: Part {
        join_at(design, arrangement, column).part_fault(part) is not some(:mismatch(..))
      }
    }
  }

  for done, part in Part.all {
    invariant only_widths_differ(old design, design)
    invariant every earlier: Part {
      if Int(earlier) < done { cuts_agree(design, earlier) }
    }

    give_width(edit design, part, fair_width(design, part))
  }
}

// A top has to fit its own lower half and also the next pupil's, so all the cuts through a part end
// up with one width. This is their average, or as near to it as all of them can get.
fn fair_width(design: Design, part: Part) -> Int {
  claim every id: PupilId { can_reach(design, id, part, result) }

  var total = 0, count = 0, least = 0, most = part.widest()
  for id in 0..pupil_count {
    invariant least <= part.narrowest() <= most
    invariant every earlier in 0..id {
      can_reach(design, earlier, part, least) and can_reach(design, earlier, part, most)
    }

    depth = design.depth(id)
    if not part.is_cut_at(depth) { continue }
    total += design.pupils[id].build.width_at(part, depth)
    count += 1
    least = max(least, part.narrowest() - part.rounding_at(depth))
    most = min(most, part.widest() - part.rounding_at(depth))
  }

  (total / max(count, 1)).clamp(least, most)
}

fn give_width(edit design: Design, part: Part, width: Int) {
  proved require every id: PupilId { can_reach(design, id, part, width) }
  claim only_widths_differ(old design, design)
  claim every id: PupilId { is_refitted(old design, design, id, part, width) }

  for id in 0..pupil_count {
    depth = design.depth(id)
    if part.is_cut_at(depth) {
      design.pupils[id].build.set_width(part, width + part.rounding_at(depth))
    }
  }
}

spec fn can_reach(design: Design, id: PupilId, part: Part, width: Int) -> Bool {
  depth = design.depth(id)
  not part.is_cut_at(depth) or part.narrowest() <= width + part.rounding_at(depth) <= part.widest()
}

// If the cut goes through this part, it has this width there. Every other width is as it was.
spec fn is_refitted(before: Design, after: Design, id: PupilId, part: Part, width: Int) -> Bool {
  (build, depth) = (after.pupils[id].build, before.depth(id))
  every other: Part {
    if other == part and part.is_cut_at(depth) {
      build.width_at(part, depth) == width
    } else {
      build.width(other) == before.pupils[id].build.width(other)
    }
  }
}

spec fn cuts_agree(design: Design, part: Part) -> Bool {
  every a: PupilId {
    every b: PupilId {
      not part.is_cut_at(design.depth(a))
        or not part.is_cut_at(design.depth(b))
        or design.pupils[a].build.width_at(part, design.depth(a))
          == design.pupils[b].build.width_at(part, design.depth(b))
    }
  }
}

// Nobody has been moved, pinned or dressed, and a part that isn't cut has kept its width.
spec fn only_widths_differ(before: Design, after: Design) -> Bool {
  before.title == after.title and before.cuts == after.cuts and every id: PupilId {
    (was, now) = (before.pupils[id], after.pupils[id])
    Pupil { ..now, build: was.build } == was and every part: Part {
      part.is_cut_at(before.depth(id)) or was.build.width(part) == now.build.width(part)
    }
  }
}
