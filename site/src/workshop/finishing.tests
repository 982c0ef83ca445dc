// What "Finish from here", "Solve it for me" and "Use the suggested height" do to a design.
import test_tabs { BrowserTab, open_tab, wait }
import ./gestures { take_hold }
import ./maker {
  finished, height_of, heights, listed_moves, nudge, pinned, put, put_and_pin, sample_heights,
}
import ./saves { saved_design }

with test_tabs

// The sample's heights, but for these pupils, who are given by their place in printed order.
fn sample_but(changes: [(Int, Int)]) -> List<Int> {
  var changed = sample_heights
  for (id, height) in changes { changed[id] = height }
  changed
}

fn saved_colors(tab: BrowserTab) -> List<Int> {
  saved_design(tab).pupils.flat_map(pupil => pupil.look.crayons.map(crayon => Int(crayon)))
}

test "both buttons fit the others round a pin, and the suggested height is a part of solving" {
  tab = open_tab("/#make")
  put_and_pin(tab, "Ada", 114)
  put(tab, "Cleo", 63)
  colors = saved_colors(tab)
  tab.focus("Finn")
  tab.click("Use the suggested height")
  expect heights(tab) == sample_but([(0, 114), (2, 63), (5, 96)])

  tab.click("Undo")
  tab.click("Finish from here")
  expect listed_moves(tab)
    == ["Raised Dev 6 cm. Raised Finn 12 cm. Raised Hana 13 cm. Raised Juno 8 cm."]
  expect heights(tab) == sample_but([(0, 114), (2, 63), (3, 120), (5, 96), (7, 117), (9, 80)])
  expect tab.is_visible(finished) and pinned(tab) == ["Ada"] and saved_colors(tab) == colors

  tab.click("Undo")
  tab.click("Solve it for me")
  expect heights(tab) == sample_but([(0, 114), (2, 62), (3, 120), (5, 96), (7, 117), (9, 80)])
  expect tab.is_visible(finished) and pinned(tab) == ["Ada"] and saved_colors(tab) == colors
}

test "finishing moves as little as it can, says who moved, and is one step" {
  tab = open_tab("/#make")
  put(tab, "Ada", 114)
  put(tab, "Cleo", 63)
  tab.click("Finish from here")
  expect tab.is_visible(finished) and heights(tab) == sample_but([(0, 96), (2, 63)])
  expect listed_moves(tab) == ["Lowered Ada 18 cm."]
  expect tab.is_disabled("Finish from here") and tab.is_disabled("Solve it for me")

  tab.click("Undo")
  expect heights(tab) == sample_but([(0, 114), (2, 63)]) and listed_moves(tab) == []
  tab.click("Solve it for me")
  expect heights(tab) == sample_heights and listed_moves(tab) == []
}

test "a thin face costs 5 cm" {
  tab = open_tab("/#make")
  put(tab, "Esme", 22)
  tab.click("Finish from here")
  expect heights(tab) == sample_but([(4, 25)])

  // Lola's child is short of eyes already, and pays no more for being short of a mouth.
  put_and_pin(tab, "Esme", 24)
  put(tab, "Lola", 44)
  tab.click("Finish from here")
  expect heights(tab) == sample_but([(4, 24), (11, 40)])
}

test "a tie goes to the usual heights, and then the first pupil to differ stands lower" {
  tab = open_tab("/#make")
  put(tab, "Hana", 96)
  tab.click("Finish from here")
  expect heights(tab) == sample_but([(7, 97)])

  put(tab, "Hana", 104)
  for pupil in ["Cleo", "Juno"] { put(tab, pupil, 66) }
  tab.click("Finish from here")
  expect heights(tab) == sample_but([(2, 63), (9, 66)])
}

test "a row is finished by moving everyone that it has to" {
  tab = open_tab("/#make")
  tab.click("Start from a row")
  tab.click("Finish from here")
  expect tab.is_visible(finished)
  expect heights(tab) == [80, 8, 62, 104, 39, 68, 59, 89, 26, 65, 122, 52]
}

test "if only widths are wrong, finishing matches them and lists nobody" {
  tab = open_tab("/#make")
  nudge(tab, "Ben", "up")
  tab.click("Finish from here")
  expect tab.is_visible(finished)
    and heights(tab) == sample_but([(1, 6)])
    and listed_moves(tab) == []
}

test "Ctrl+Z undoes a finish, though its button is then disabled" {
  tab = open_tab("/#make")
  put(tab, "Ada", 114)
  take_hold(tab, "Finish from here").let_go()
  wait(1s)
  expect height_of(tab, "Ada") == 96
  tab.press("ctrl+z")
  expect height_of(tab, "Ada") == 114
}
