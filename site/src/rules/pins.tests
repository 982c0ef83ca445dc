import ./random_designs { pinned_design }
import ./slow_search { every_way_to_finish }

test "a band has just the heights that a slow search finds, whether or not its pupil is pinned" (
  seed: u32,
) {
  design = pinned_design(seed)
  ways = every_way_to_finish(design)
  for id in 0..12 {
    if design.pupils[id].is_pinned { continue }
    expected = Set.of(ways.map(way => way.depth(id))).keys().sorted()
    expect band(design, id) == expected

    var held = design
    held.pupils[id].is_pinned = true
    expect band(held, id) == expected
  }
}
