import ./random_designs { draft_design, pinned_design }
import ./sample { class_in_a_row }
import ./slow_search { every_way_to_finish }

test "a band has just the heights that a slow search finds, whether or not its pupil is pinned" (
  seed: u32,
) {
  design = pinned_design(seed)
  ways = every_way_to_finish(design)
  for id in 0..12 {
    if design.pupils[id].is_pinned { continue }
    expected = Set.of(ways.map(way => way.depth(id))).keys().sorted()
    expect band(design, id) == expected

    var held = design
    held.pupils[id].is_pinned = true
    expect band(held, id) == expected
  }
}

test "a design can be finished just when a slow search finds a way" (seed: u32) {
  design = pinned_design(seed)
  expect can_finish(design) == not every_way_to_finish(design).is_empty()
}

// Each pin is a pupil, and how many centimeters of them are above the cut.
fn clash_of(pins: [(PupilId, Int)]) -> Clash? {
  var design = class_in_a_row
  for (id, centimeters) in pins {
    design.move_pupil(id, 1600 - 10 * centimeters)
    design.pupils[id].is_pinned = true
  }

  first_clash(design)
}

// The chain goes Ben 1, Ivo 8, Esme 4, Lola 11, Gus 6, Cleo 2, Juno 9, Finn 5, Ada 0, Hana 7, Dev 3
// and Kit 10.
test "the clash that's named comes first in printed order, and not along the chain" {
  expect clash_of([(6, 65), (9, 65)]) == :pair(6, 9)
  expect clash_of([(6, 65), (9, 65), (2, 65)]) == :pair(2, 6)

  // Ada and Cleo aren't neighbors, even among the pins.
  expect clash_of([(2, 75), (9, 76), (0, 80)]) == :pair(0, 2)

  // The earlier pupil decides, though the other pair's later one comes sooner.
  expect clash_of([(1, 8), (8, 8), (2, 65), (6, 65)]) == :pair(1, 8)
  expect clash_of([(2, 65), (6, 65), (11, 5), (10, 140)]) == :alone(10)
}

test "whichever pins are in a draft, a clash is named just when it can't be finished" (
  seed: u32,
  pins: [Bool; 12],
) {
  var design = draft_design(seed)
  for id, is_pinned in pins { design.pupils[id].is_pinned = is_pinned }
  expect (first_clash(design) is none) == can_finish(design)
}
