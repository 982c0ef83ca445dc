// How far each handle goes, by pointer and by key.
import test_tabs { open_tab }
import ../reading { numbers }
import ./gestures { centimeter, drag }
import ./maker { both_tops_of }

with test_tabs

test "the short cut snaps to a gap between pupils, and the long cut stops at its limit" {
  tab = open_tab("/#make")
  drag(tab, "The short cut", right: 90.0 * centimeter(tab))
  drag(tab, "The long cut", down: -90.0 * centimeter(tab))
  for board in [".board-printed", ".board-swapped"] {
    expect numbers(tab, "{board} .piece-left svg", "viewBox") == [0.0, 0.0, 7.0 * 520.0, 1400.0]
  }
}

test "the arrow keys move pupils and cuts" {
  tab = open_tab("/#make")
  tab.press_in("Ada", "up")
  tab.press("shift+down")
  expect both_tops_of(tab, "Ada") == [700.0, 700.0]
  tab.press_in("The long cut", "down")
  tab.press_in("The short cut", "shift+left")
  expect numbers(tab, ".board-printed .piece-left svg", "viewBox") == [0.0, 0.0, 520.0, 1610.0]
  expect tab.attribute("Ada", "aria-valuetext") == "91 cm above the cut"
}
