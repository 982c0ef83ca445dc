import test_tabs { BrowserTab, css, open_blank_tab, open_tab }
import ../reading { drawn_top, numbers }
import ./maker { walk_to }

with test_tabs

// Presses the middle of a handle, and moves the pointer by this many millimeters of the picture.
fn pull(tab: BrowserTab, handle: Str, right: F64 = 0.0, down: F64 = 0.0) {
  page = tab.bounding_box(css("body"))
  grip = tab.bounding_box(handle)
  scale = tab.bounding_box(css(".board-printed .board")).width / 6760.0
  (x, y) = (grip.x + grip.width / 2.0 - page.x, grip.y + grip.height / 2.0 - page.y)
  tab.point_at(css("body"), x, y)
  tab.pointer_down()
  tab.point_at(css("body"), x + right * scale, y + down * scale)
}

fn tops(tab: BrowserTab, column: Int) -> List<F64> {
  [drawn_top(tab, ".board-printed", column), drawn_top(tab, ".board-swapped", column)]
}

test "a dragged pupil moves in both pictures, and stays put once let go" {
  tab = open_tab("/#make")
  expect tops(tab, 0) == [660.0, 660.0]
  pull(tab, "Ada", right: 900.0, down: 300.0)
  expect tops(tab, 0) == [960.0, 960.0]
  tab.pointer_up()
  tab.hover("Kit")
  expect tops(tab, 0) == [960.0, 960.0]
}

test "dragging the child on the vaulting box down moves a head to another column" {
  tab = open_tab("/#make")
  expect tab.texts(css("figcaption b")) == ["12 heads", "13 heads"]
  pull(tab, css("[data-upper='10']"), down: 1100.0)
  tab.pointer_up()
  expect tops(tab, 11) == [1460.0, 1460.0]

  // Kit's head is now on the base, underneath the whole of Dev.
  expect tab.count(css(".board-swapped .head-numbers div:nth-child(7) span")) == 0
  expect tab.texts(css(".board-swapped .head-numbers div:nth-child(12) span")) == ["11", "12"]
}

test "Escape puts a pupil back, and ends the drag" {
  tab = open_tab("/#make")
  pull(tab, css("[data-lower='0']"), down: 300.0)
  tab.press("escape")
  tab.point_at(css(".board-swapped .board"), 20.0, 20.0)
  tab.pointer_up()
  expect tops(tab, 0) == [660.0, 660.0]
}

test "a second finger can't take over, and a canceled touch puts the pupil back" {
  tab = open_blank_tab()
  tab.add_touch_screen()
  tab.visit("/#make")
  tab.finger_down("Cleo", 20.0, 20.0)
  tab.finger_down("Kit", 20.0, 20.0, finger: 2)
  tab.finger_move("Kit", 20.0, 60.0, finger: 2)
  tab.finger_up(finger: 2)
  expect tops(tab, 2) == [1000.0, 1000.0] and tops(tab, 11) == [360.0, 360.0]
  tab.finger_up()

  tab.finger_down("Cleo", 20.0, 20.0)
  tab.finger_move("Cleo", 20.0, 60.0)
  expect tops(tab, 2)[0] > 1000.0
  tab.cancel_touch()
  expect tops(tab, 2) == [1000.0, 1000.0]
}

test "the short cut snaps to a gap between pupils, and the long cut stops at its limit" {
  tab = open_tab("/#make")
  pull(tab, "The short cut", right: 900.0)
  tab.pointer_up()
  pull(tab, "The long cut", down: -900.0)
  tab.pointer_up()
  for board in [".board-printed", ".board-swapped"] {
    expect numbers(tab, "{board} .piece-left svg", "viewBox") == [0.0, 0.0, 7.0 * 520.0, 1400.0]
  }
}

test "the arrow keys move pupils and cuts" {
  tab = open_tab("/#make")
  tab.press_in("Ada", "up")
  tab.press("shift+down")
  expect tops(tab, 0) == [700.0, 700.0]
  tab.press_in("The long cut", "down")
  tab.press_in("The short cut", "shift+left")
  expect numbers(tab, ".board-printed .piece-left svg", "viewBox") == [0.0, 0.0, 520.0, 1610.0]
  expect tab.attribute("Ada", "aria-valuetext") == "91 cm above the cut"
}

test "in the swapped picture, Ada's top and the short cut are marked eight columns along" {
  tab = open_tab("/#make")
  board = tab.bounding_box(css(".board-swapped .board"))
  for mark in ["[data-upper='0']", ".board-swapped .short-cut"] {
    expect (tab.bounding_box(css(mark)).x - board.x - board.width * 8.0 / 13.0).abs() < 1.0
  }
}

test "Tab leads from Cleo to Cleo's tools" {
  tab = open_tab("/#make")
  tab.focus("Cleo")
  walk_to(tab, "Fit the joins", "tab")
  expect tab.texts(css(".inspector h2")) == ["Cleo"]
}

test "with only a keyboard, any pupil can be picked, widened, named and come back to" {
  set_time_limit(120s)
  id = each(0..12)
  pupil = css("#pupil-{id}")
  tab = open_tab("/#make")
  walk_to(tab, "The short cut", "tab")
  tab.press("tab")
  for _ in 0..12 { tab.press("left") }
  walk_to(tab, pupil, "right")
  expect tab.is_disabled("Undo")

  head = css(".board-printed .piece-base [data-column='{column_of(id)}'] [data-part='head']")
  before = tab.attribute(head, "points")
  walk_to(tab, "Width of head", "tab")
  tab.type("Width of head", "400")
  expect tab.attribute(head, "points") != before

  walk_to(tab, "Fit the joins", "shift+tab")
  tab.press("right")
  walk_to(tab, "Name", "tab")
  tab.type("Name", "Zed")
  walk_to(tab, pupil, "shift+tab")
  expect tab.texts(pupil) == ["Zed"] and tab.texts(css(".inspector h2")) == ["Zed"]
}

test "the arrow keys move Cleo once she's been clicked in the swapped picture" {
  tab = open_tab("/#make")
  tab.click(css("[data-lower='2']"))
  tab.press("down")
  expect tops(tab, 2) == [1010.0, 1010.0]
}

test "the arrow keys carry on from a drag, whichever part of a pupil was dragged" {
  set_time_limit(120s)
  tab = open_tab("/#make")
  for handle in ["data-upper='", "data-lower='", "id='pupil-"] {
    for id in 0..12 {
      top = drawn_top(tab, ".board-printed", column_of(id))
      pull(tab, css("[{handle}{id}']"), down: -50.0)
      tab.pointer_up()
      tab.press("down")
      expect tops(tab, column_of(id)) == [top - 40.0, top - 40.0]
    }
  }
}
