import test_tabs { BrowserTab, css, open_tab }
import ../reading { drawn_top, numbers }
import ./gestures { centimeter, drag, grips_of_a_pupil, open_with_a_touch_screen, take_hold }
import ./maker { picked, walk_to }

with test_tabs

fn tops(tab: BrowserTab, column: Int) -> List<F64> {
  [drawn_top(tab, ".board-printed", column), drawn_top(tab, ".board-swapped", column)]
}

test "a dragged pupil moves in both pictures, and stays put once let go" {
  tab = open_tab("/#make")
  expect tops(tab, 0) == [660.0, 660.0]
  hand = take_hold(tab, "Ada")
  hand.move(right: 90.0 * centimeter(tab), down: 30.0 * centimeter(tab))
  expect tops(tab, 0) == [960.0, 960.0]
  hand.let_go()
  tab.hover("Kit")
  expect tops(tab, 0) == [960.0, 960.0]
}

test "dragging the child on the vaulting box down moves a head to another column" {
  tab = open_tab("/#make")
  expect tab.texts(css("figcaption b")) == ["12 heads", "13 heads"]
  drag(tab, css("[data-upper='10']"), down: 110.0 * centimeter(tab))
  expect tops(tab, 11) == [1460.0, 1460.0]

  // Kit's head is now on the base, underneath the whole of Dev.
  expect tab.count(css(".board-swapped .head-numbers div:nth-child(7) span")) == 0
  expect tab.texts(css(".board-swapped .head-numbers div:nth-child(12) span")) == ["11", "12"]
}

test "Escape puts a pupil back, and ends the drag" {
  tab = open_tab("/#make")
  hand = take_hold(tab, css("[data-lower='0']"))
  hand.move(down: 30.0 * centimeter(tab))
  tab.press("escape")
  tab.point_at(css(".board-swapped .board"), 20.0, 20.0)
  hand.let_go()
  expect tops(tab, 0) == [660.0, 660.0]
}

test "a second finger can't take over, and a canceled touch puts the pupil back" {
  tab = open_with_a_touch_screen()
  tab.finger_down("Cleo", 20.0, 20.0)
  tab.finger_down("Kit", 20.0, 20.0, finger: 2)
  tab.finger_move("Kit", 20.0, 60.0, finger: 2)
  tab.finger_up(finger: 2)
  expect tops(tab, 2) == [1000.0, 1000.0] and tops(tab, 11) == [360.0, 360.0]
  tab.finger_up()

  tab.finger_down("Cleo", 20.0, 20.0)
  tab.finger_move("Cleo", 20.0, 60.0)
  expect tops(tab, 2)[0] > 1000.0
  tab.cancel_touch()
  expect tops(tab, 2) == [1000.0, 1000.0]
}

test "the short cut snaps to a gap between pupils, and the long cut stops at its limit" {
  tab = open_tab("/#make")
  drag(tab, "The short cut", right: 90.0 * centimeter(tab))
  drag(tab, "The long cut", down: -90.0 * centimeter(tab))
  for board in [".board-printed", ".board-swapped"] {
    expect numbers(tab, "{board} .piece-left svg", "viewBox") == [0.0, 0.0, 7.0 * 520.0, 1400.0]
  }
}

test "the arrow keys move pupils and cuts" {
  tab = open_tab("/#make")
  tab.press_in("Ada", "up")
  tab.press("shift+down")
  expect tops(tab, 0) == [700.0, 700.0]
  tab.press_in("The long cut", "down")
  tab.press_in("The short cut", "shift+left")
  expect numbers(tab, ".board-printed .piece-left svg", "viewBox") == [0.0, 0.0, 520.0, 1610.0]
  expect tab.attribute("Ada", "aria-valuetext") == "91 cm above the cut"
}

test "in the swapped picture, Ada's top and the short cut are marked eight columns along" {
  tab = open_tab("/#make")
  board = tab.bounding_box(css(".board-swapped .board"))
  for mark in ["[data-upper='0']", ".board-swapped .short-cut"] {
    expect (tab.bounding_box(css(mark)).x - board.x - board.width * 8.0 / 13.0).abs() < 1.0
  }
}

test "Tab leads from Cleo to Cleo's tools" {
  tab = open_tab("/#make")
  tab.focus("Cleo")
  walk_to(tab, "Fit the joins", "tab")
  expect picked(tab) == "Cleo"
}

test "with only a keyboard, any pupil can be picked, widened, named and come back to" {
  set_time_limit(120s)
  id = each(0..12)
  pupil = css("#pupil-{id}")
  tab = open_tab("/#make")
  walk_to(tab, "The short cut", "tab")
  tab.press("tab")
  for _ in 0..12 { tab.press("left") }
  walk_to(tab, pupil, "right")
  expect tab.is_disabled("Undo")

  head = css(".board-printed .piece-base [data-column='{column_of(id)}'] [data-part='head']")
  before = tab.attribute(head, "points")
  walk_to(tab, "Width of head", "tab")
  tab.type("Width of head", "400")
  expect tab.attribute(head, "points") != before

  walk_to(tab, "Fit the joins", "shift+tab")
  tab.press("right")
  walk_to(tab, "Name", "tab")
  tab.type("Name", "Zed")
  walk_to(tab, pupil, "shift+tab")
  expect tab.texts(pupil) == ["Zed"] and picked(tab) == "Zed"
}

test "the arrow keys move Cleo once she's been clicked in the swapped picture" {
  tab = open_tab("/#make")
  tab.click(css("[data-lower='2']"))
  tab.press("down")
  expect tops(tab, 2) == [1010.0, 1010.0]
}

// Each turn raises a pupil 4 cm, so Kit has no lower half left after his second.
test "the arrow keys carry on from a drag, whichever part of a pupil was dragged" {
  set_time_limit(120s)
  tab = open_tab("/#make")
  for grip in grips_of_a_pupil {
    for id in 0..12 {
      top = drawn_top(tab, ".board-printed", column_of(id))
      drag(tab, grip.target_for(id), down: -5.0 * centimeter(tab))
      tab.press("down")
      expect tops(tab, column_of(id)) == [top - 40.0, top - 40.0]
    }
  }
}
