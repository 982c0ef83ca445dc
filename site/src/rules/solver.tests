import ./body { Part }
import ./cuts { Level, Split }
import ./design { Top }
import ./puzzle { is_finished }
import ./random_designs { draft_design, pinned_design }
import ./sample { class_in_a_row }
import ./slow_search { cheapest_way, every_way_to_finish, usual_tops }

test "every choice of cuts can be finished, without moving them" {
  var design = class_in_a_row
  design.cuts.split = each(1..=12)
  design.cuts.level = each(1400, 1555, 1700)
  expect is_finished(solved(design))
  expect solved(design).cuts == design.cuts
}

test "so can any muddle of heights and widths" (
  level: Level,
  split: Split,
  changes: List<(PupilId, Top, Part, Bool)>,
) {
  var design = class_in_a_row
  design.cuts.level = level
  design.cuts.split = split
  for (id, top, part, is_wide) in changes {
    design.move_pupil(id, top)
    design.pupils[id].build.set_width(part, if is_wide { part.widest() } else { part.narrowest() })
  }

  expect is_finished(solved(design))
  expect solved(solved(design)) == solved(design)
}

test "so can a design with a missing face, wherever the short cut is" {
  var design = solved(class_in_a_row)
  design.move_pupil(4, 1600 - 230)
  design.move_pupil(11, 1600 - 410)
  design.cuts.split = each(1..=12)
  expect not is_finished(design) and is_finished(solved(design))
}

fn tops_of(design: Design) -> List<Int> { design.pupils.map(pupil => pupil.top) }

test "with no pins, solving gives the usual heights" (seed: u32) {
  design = draft_design(seed)
  expect tops_of(solved(design)) == usual_tops(design)
}

// The cheapest way with its widths matched, or the design itself if there's no way.
fn slowly_finished(design: Design, starts: [Int]) -> Design {
  var best = cheapest_way(every_way_to_finish(design), starts) else return design
  match_widths(edit best)
  expect is_finished(best)
  best
}

test "finishing, solving and the suggested height pick what a slow search picks" (
  seed: u32,
  id: PupilId,
) {
  design = pinned_design(seed)
  expect finished_from_here(design) == slowly_finished(design, tops_of(design))

  slowly_solved = slowly_finished(design, usual_tops(design))
  expect solved(design) == slowly_solved

  var suggested = copy design, expected = design
  use_suggested_height(edit suggested, id)
  expected.pupils[id].top = slowly_solved.pupils[id].top
  expect suggested == expected
}
