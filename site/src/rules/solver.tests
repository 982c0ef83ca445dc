import ./body { Part }
import ./cuts { Level, Split }
import ./design { Top }
import ./puzzle { is_finished }
import ./sample { class_in_a_row }

test "every choice of cuts can be finished, without moving them" {
  var design = class_in_a_row
  design.cuts.split = each(1..=12)
  design.cuts.level = each(1400, 1555, 1700)
  expect is_finished(solved(design))
  expect solved(design).cuts == design.cuts
}

test "so can any muddle of heights and widths" (
  level: Level,
  split: Split,
  changes: List<(PupilId, Top, Part, Bool)>,
) {
  var design = class_in_a_row
  design.cuts.level = level
  design.cuts.split = split
  for (id, top, part, is_wide) in changes {
    design.move_pupil(id, top)
    design.pupils[id].build.set_width(part, if is_wide { part.widest() } else { part.narrowest() })
  }

  expect is_finished(solved(design))
  expect solved(solved(design)) == solved(design)
}

test "so can a design with a missing face, wherever the short cut is" {
  var design = solved(class_in_a_row)
  design.move_pupil(4, 1600 - 230)
  design.move_pupil(11, 1600 - 410)
  design.cuts.split = each(1..=12)
  expect not is_finished(design) and is_finished(solved(design))
}
