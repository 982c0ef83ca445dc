// Finishing a design round its pins, and where the panels go.
import test_tabs { BrowserTab, css, open_tab, wait }
import ./gestures { take_hold }
import ./maker {
  finished, height_of, heights, listed_moves, nudge, pin, pinned, put, sample_heights, unpin,
  walk_to,
}
import ./saves { saved_design }

with test_tabs

const helpers: List<Text> = ["Finish from here", "Solve it for me", "Use the suggested height"]

fn clash(tab: BrowserTab) -> List<Text> { tab.texts(css(".report .alert:has(+ ul)")) }

fn put_and_pin(tab: BrowserTab, pupil: Str, centimeters: Int) {
  put(tab, pupil, centimeters)
  pin(tab, pupil)
}

test "pins that can't work are named above the bad joins, and nothing offers to finish" {
  tab = open_tab("/#make")
  put_and_pin(tab, "Ivo", 6)
  tab.focus("Ada")
  expect clash(tab) == [] and helpers.all(button => not tab.is_disabled(button))

  put_and_pin(tab, "Lola", 52)
  tab.focus("Ada")
  expect clash(tab) == ["Ivo and Lola can't both stay pinned there."]
  expect helpers.all(button => tab.is_disabled(button))

  put_and_pin(tab, "Kit", 121)
  expect clash(tab) == ["Kit can't stay pinned there."] and pinned(tab) == ["Ivo", "Kit", "Lola"]
  for pupil in ["Kit", "Lola"] { unpin(tab, pupil) }
  expect clash(tab) == [] and helpers.all(button => not tab.is_disabled(button))
}

test "moving the long cut can spoil a pin, and mend it" {
  tab = open_tab("/#make")
  pin(tab, "Ben")
  nudge(tab, "The long cut", "down", times: 4)
  expect tab.value("Above the cut") == "90" and clash(tab) == ["Ben can't stay pinned there."]
  nudge(tab, "The long cut", "up")
  expect clash(tab) == []
  tab.click("Finish from here")
  expect listed_moves(tab)
    == ["Lowered Ada 1 cm. Lowered Esme 3 cm. Lowered Finn 2 cm. Lowered Lola 2 cm."]
}

// The sample's heights, but for these pupils, who are given by their place in printed order.
fn sample_but(changes: [(Int, Int)]) -> List<Int> {
  var changed = sample_heights
  for (id, height) in changes { changed[id] = height }
  changed
}

fn saved_colors(tab: BrowserTab) -> List<Int> {
  saved_design(tab).pupils.flat_map(pupil => pupil.look.crayons.map(crayon => Int(crayon)))
}

test "both buttons fit the others round a pin, and the suggested height is a part of solving" {
  tab = open_tab("/#make")
  put_and_pin(tab, "Ada", 114)
  put(tab, "Cleo", 63)
  colors = saved_colors(tab)
  tab.focus("Finn")
  tab.click("Use the suggested height")
  expect heights(tab) == sample_but([(0, 114), (2, 63), (5, 96)])

  tab.click("Undo")
  tab.click("Finish from here")
  expect listed_moves(tab)
    == ["Raised Dev 6 cm. Raised Finn 12 cm. Raised Hana 13 cm. Raised Juno 8 cm."]
  expect heights(tab) == sample_but([(0, 114), (2, 63), (3, 120), (5, 96), (7, 117), (9, 80)])
  expect tab.is_visible(finished) and pinned(tab) == ["Ada"] and saved_colors(tab) == colors

  tab.click("Undo")
  tab.click("Solve it for me")
  expect heights(tab) == sample_but([(0, 114), (2, 62), (3, 120), (5, 96), (7, 117), (9, 80)])
  expect tab.is_visible(finished) and pinned(tab) == ["Ada"] and saved_colors(tab) == colors
}

test "finishing moves as little as it can, says who moved, and is one step" {
  tab = open_tab("/#make")
  put(tab, "Ada", 114)
  put(tab, "Cleo", 63)
  tab.click("Finish from here")
  expect tab.is_visible(finished) and heights(tab) == sample_but([(0, 96), (2, 63)])
  expect listed_moves(tab) == ["Lowered Ada 18 cm."]
  expect tab.is_disabled("Finish from here") and tab.is_disabled("Solve it for me")

  tab.click("Undo")
  expect heights(tab) == sample_but([(0, 114), (2, 63)]) and listed_moves(tab) == []
  tab.click("Solve it for me")
  expect heights(tab) == sample_heights and listed_moves(tab) == []
}

test "a thin face costs 5 cm" {
  tab = open_tab("/#make")
  put(tab, "Esme", 22)
  tab.click("Finish from here")
  expect heights(tab) == sample_but([(4, 25)])

  // Lola's child is short of eyes already, and pays no more for being short of a mouth.
  put_and_pin(tab, "Esme", 24)
  put(tab, "Lola", 44)
  tab.click("Finish from here")
  expect heights(tab) == sample_but([(4, 24), (11, 40)])
}

test "a tie goes to the usual heights, and then the first pupil to differ stands lower" {
  tab = open_tab("/#make")
  put(tab, "Hana", 96)
  tab.click("Finish from here")
  expect heights(tab) == sample_but([(7, 97)])

  put(tab, "Hana", 104)
  for pupil in ["Cleo", "Juno"] { put(tab, pupil, 66) }
  tab.click("Finish from here")
  expect heights(tab) == sample_but([(2, 63), (9, 66)])
}

test "a row is finished by moving everyone that it has to" {
  tab = open_tab("/#make")
  tab.click("Start from a row")
  tab.click("Finish from here")
  expect tab.is_visible(finished)
  expect heights(tab) == [80, 8, 62, 104, 39, 68, 59, 89, 26, 65, 122, 52]
}

test "a move counts from where the pupil stands, even if that's clear of the cut" {
  tab = open_tab("/#make")
  nudge(tab, "Kit", "shift+up", times: 5)
  nudge(tab, "Ben", "shift+down", times: 3)
  tab.click("Finish from here")
  expect listed_moves(tab) == ["Raised Ben 8 cm. Lowered Kit 18 cm."]
}

test "if only widths are wrong, finishing matches them and lists nobody" {
  tab = open_tab("/#make")
  nudge(tab, "Ben", "up")
  tab.click("Finish from here")
  expect tab.is_visible(finished)
    and heights(tab) == sample_but([(1, 6)])
    and listed_moves(tab) == []
}

const lowered_ada: List<Text> = ["Lowered Ada 18 cm."]

fn finish_by_lowering_ada() -> BrowserTab {
  tab = open_tab("/#make")
  put(tab, "Ada", 114)
  tab.click("Finish from here")
  expect listed_moves(tab) == lowered_ada
  tab
}

test "the list of moves outlasts whatever leaves the design alone" {
  tab = finish_by_lowering_ada()
  tab.click("Ben")
  tab.click("Print")
  tab.click("Make your own")
  wait(1s)
  expect listed_moves(tab) == lowered_ada

  take_hold(tab, "Ben").move_diagonally(20.0)
  expect listed_moves(tab) == []
  tab.press("escape")
  tab.pointer_up()
  expect listed_moves(tab) == lowered_ada
}

type Change = move_and_back | undo_and_redo | pinning | another_tab

test "the list of moves goes for good at any change" {
  tab = finish_by_lowering_ada()
  match each(Change.all) {
    :move_and_back => for key in ["up", "down"] { nudge(tab, "Ada", key) }
    :undo_and_redo => for button in ["Undo", "Redo"] { tab.click(button) }
    :pinning => pin(tab, "Ada")
    :another_tab => {
      nudge(open_tab("/#make"), "Ada", "down")
      wait(1s)
    }
  }

  expect listed_moves(tab) == []
}

test "a spoiled pin is named while the cut is still held" {
  tab = open_tab("/#make")
  pin(tab, "Ben")
  take_hold(tab, "The long cut").move_diagonally(8.0)
  expect clash(tab) == ["Ben can't stay pinned there."]
  tab.press("escape")
  expect tab.count(css(".report .alert")) == 0 and tab.is_visible(finished)
}

test "Ctrl+Z undoes a finish, though its button is then disabled" {
  tab = open_tab("/#make")
  put(tab, "Ada", 114)
  take_hold(tab, "Finish from here").let_go()
  wait(1s)
  expect height_of(tab, "Ada") == 96
  tab.press("ctrl+z")
  expect height_of(tab, "Ada") == 114
}

test "where the panels are stacked, the pupil's is straight under the pictures, and Tab gets there first" {
  tab = open_tab("/#make")
  tab.resize(each(390, 900, 960), 800)
  tab.click("Start from a row")
  [pictures, pupil, joins] = [".boards", ".inspector", ".report"].map(
    panel => tab.bounding_box(css(panel))
  ) else panic("there are three")
  expect 0.0 < pupil.y - (pictures.y + pictures.height) < 20.0
  expect 0.0 < joins.y - (pupil.y + pupil.height) < 20.0

  tab.press_in("Esme", "tab")
  expect tab.is_focused("Fit the joins")
  walk_to(tab, "Use the suggested height", "tab")
  tab.press("tab")
  expect tab.is_focused("Finish from here")
}

test "where they're side by side, the bad joins are on the left, and Tab gets there first" {
  tab = open_tab("/#make")
  tab.resize(each(961, 1400), 800)
  tab.click("Start from a row")
  (joins, pupil) = (tab.bounding_box(css(".report")), tab.bounding_box(css(".inspector")))
  expect joins.y == pupil.y and joins.x + joins.width < pupil.x

  tab.press_in("Esme", "tab")
  expect tab.is_focused("Finish from here")
}
