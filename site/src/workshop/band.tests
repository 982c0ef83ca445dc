import test_tabs { BrowserTab, css, open_tab }
import ../rules/random_designs { finished_design }
import ./gestures { take_hold }
import ./maker { band_of, nudge, pin, put, unpin }

fn can_stand(pupil: Str, heights: Str) -> Text {
  "{pupil} can stand with {heights} cm above the cut."
}

test "pins narrow the others' bands, but not their own" with test_tabs {
  tab = open_tab("/#make")
  expect band_of(tab, "Esme") == "Esme can stand with 9 to 28 or 36 to 40 cm above the cut."
  pin(tab, "Ivo")
  expect band_of(tab, "Esme") == can_stand("Esme", "17 to 27")
  for pupil in ["Lola", "Esme"] {
    pin(tab, pupil)
    expect band_of(tab, "Esme") == can_stand("Esme", "24 to 27")
  }

  for pupil in ["Ivo", "Lola", "Esme"] { unpin(tab, pupil) }
  expect band_of(tab, "Kit") == can_stand("Kit", "122 to 127")
}

test "a band stops where the picture has no more room" with test_tabs {
  tab = open_tab("/#make")
  nudge(tab, "The long cut", "shift+up", times: 4)
  expect band_of(tab, "Kit") == can_stand("Kit", "122 to 125")
  expect band_of(tab, "Ben") == can_stand("Ben", "3 to 8")
  nudge(tab, "The long cut", "shift+down", times: 6)
  expect band_of(tab, "Ben") == can_stand("Ben", "5 to 8")
}

test "a band may be one height, or none" with test_tabs {
  tab = open_tab("/#make")
  put(tab, "Dev", 104)
  pin(tab, "Dev")
  expect band_of(tab, "Kit") == "Kit can stand with 122 cm above the cut."
  expect tab.count(css(".band")) == 1

  put(tab, "Ivo", 6)
  put(tab, "Lola", 52)
  for pupil in ["Ivo", "Lola"] { pin(tab, pupil) }
  unpin(tab, "Dev")
  expect band_of(tab, "Ada") == "No height works with these pins." and tab.count(css(".band")) == 0
  expect band_of(tab, "Lola") == can_stand("Lola", "12 to 28 or 36 to 40")
}

// The heights at which the top of the picked pupil's head would be in the shade, by the pixels.
fn shaded_heights(tab: BrowserTab, pupil: Str) -> List<Int> {
  board = tab.bounding_box(css(".board-printed .board"))
  cut = tab.bounding_box(css(".board-printed .long-cut")).y
  grip = tab.bounding_box(pupil)
  var heights = List<Int>()
  for number in 1..=tab.count(css(".band")) {
    shade = tab.bounding_box(css(".board-printed :nth-child({number} of .band)"))
    expect (shade.x, shade.width) == (grip.x, grip.width)
    for height in 0..=130 {
      head = cut - F64(height) * board.width / 676.0
      if shade.y <= head <= shade.y + shade.height { heights.push(height) }
    }
  }

  heights
}

fn run_of(least: Int, greatest: Int) -> List<Int> {
  List.filled_by(greatest - least + 1, step => least + step)
}

test "the band is shaded over the picked pupil, and keeps up with a drag of a cut" with test_tabs {
  tab = open_tab("/#make")
  expect tab.count(css(".band")) == 2
  expect shaded_heights(tab, "Esme") == run_of(9, 28) + run_of(36, 40)

  tab.focus("Kit")
  expect shaded_heights(tab, "Kit") == run_of(122, 127)
  take_hold(tab, "The long cut").move_diagonally(-25.0)
  expect shaded_heights(tab, "Kit") == run_of(122, 125)
  expect tab.is_visible(can_stand("Kit", "122 to 125"))
}

test "the stretches have the band's heights and no others, with a gap after each" (
  seed: u32,
  id: PupilId,
  other: PupilId,
) {
  var design = finished_design(seed), heights = List<Depth>()
  design.pupils[other].is_pinned = true
  for stretch in stretches_of(design, id) {
    expect heights.last() != stretch.least - 10
    for depth in stretch.least..=stretch.greatest by 10 { heights.push(depth) }
  }

  expect heights == band(design, id)
}
