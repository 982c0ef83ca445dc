import test_tabs { css, open_tab }
import ./gestures { centimeter, drag, take_hold }
import ./maker { both_tops_of }

with test_tabs

test "a dragged pupil moves in both pictures, and stays put once let go" {
  tab = open_tab("/#make")
  expect both_tops_of(tab, "Ada") == [660.0, 660.0]
  hand = take_hold(tab, "Ada")
  hand.move(right: 90.0 * centimeter(tab), down: 30.0 * centimeter(tab))
  expect both_tops_of(tab, "Ada") == [960.0, 960.0]
  hand.let_go()
  tab.hover("Kit")
  expect both_tops_of(tab, "Ada") == [960.0, 960.0]
}

test "dragging the child on the vaulting box down moves a head to another column" {
  tab = open_tab("/#make")
  expect tab.texts(css("figcaption b")) == ["12 heads", "13 heads"]
  drag(tab, css("[data-upper='10']"), down: 110.0 * centimeter(tab))
  expect both_tops_of(tab, "Kit") == [1460.0, 1460.0]

  // Kit's head is now on the base, underneath the whole of Dev.
  expect tab.count(css(".board-swapped .head-numbers div:nth-child(7) span")) == 0
  expect tab.texts(css(".board-swapped .head-numbers div:nth-child(12) span")) == ["11", "12"]
}

test "in the swapped picture, Ada's top and the short cut are marked eight columns along" {
  tab = open_tab("/#make")
  board = tab.bounding_box(css(".board-swapped .board"))
  for mark in ["[data-upper='0']", ".board-swapped .short-cut"] {
    expect (tab.bounding_box(css(mark)).x - board.x - board.width * 8.0 / 13.0).abs() < 1.0
  }
}
