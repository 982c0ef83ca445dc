// Whatever is held stays under the pointer, though the page scrolls or changes.
import test_tabs { BrowserTab, css, open_tab }
import ./gestures { Grip, Point, centimeter, take_hold, take_hold_at }
import ./maker { height_of, id_of, top_of }

with test_tabs

// Turns the wheel where the pointer is.
fn scroll(tab: BrowserTab, pixels: F64) {
  top = tab.bounding_box(css("body")).y
  tab.scroll_by(css("body"), 0.0, pixels)
  expect tab.bounding_box(css("body")).y == top - pixels
}

test "after a scroll, the pointer is where it was on Ada's head" {
  tab = open_tab("/#make")
  tab.resize(1400, 600)
  ada_box = tab.bounding_box("Ada")
  hand = take_hold_at(tab, Point { x: ada_box.x + 20.0, y: ada_box.y + 30.0 })
  scroll(tab, 40.0)
  hand.move_diagonally(2.0)
  expect (hand.start.y + 2.0 - tab.bounding_box("Ada").y - 30.0).abs() <= centimeter(tab)
}

// How far down the window an edge of one of Ada's grips is. The long cut makes the other edge of a
// half.
fn edge_of(tab: BrowserTab, grip: Grip) -> F64 {
  box = tab.bounding_box(grip.target_for(id_of("Ada")))
  if grip == :lower_half { box.y + box.height } else { box.y }
}

test "whatever is held stays under the pointer, as the page scrolls either way" {
  set_time_limit(120s)
  (width, height) = each((1400, 600), (700, 800))
  tab = open_tab("/#make")
  tab.resize(width, height)
  scroll(tab, 100.0)
  for grip in Grip.all.filter(it => it != :short_cut) {
    edge = edge_of(tab, grip)
    hand = take_hold(tab, grip.target_for(id_of("Ada")))
    for index, pixels in [8.0, -20.0, 12.0] {
      scroll(tab, pixels)
      hand.move_diagonally(F64(index))
      expect (edge_of(tab, grip) - edge - F64(index)).abs() <= centimeter(tab)
    }

    tab.press("escape")
    hand.let_go()
  }
}

test "a scroll takes a pupil no further than the picture has room for" {
  tab = open_tab("/#make")
  tab.resize(1400, 400)
  hand = take_hold(tab, "Ada")
  scroll(tab, 150.0)
  hand.move_diagonally(1.0)
  hand.let_go()
  expect top_of(tab, "Ada") == 1650.0
}

// The press gives the focus to the Ada who is in the other picture.
test "a press in the swapped picture doesn't scroll to the printed one, or move the pupil" {
  tab = open_tab("/#make")
  tab.resize(700, 500)
  scroll(tab, each(300.0, 500.0))
  grip = css("[data-upper='0']")
  before = tab.bounding_box(grip)
  take_hold(tab, grip).move_diagonally(0.25)
  expect tab.bounding_box(grip) == before
  tab.pointer_up()
  expect height_of(tab, "Ada") == 94 and tab.is_focused("Ada")
}

// Were the page to get shorter, it would scroll, and take the picture from under the pointer.
test "a drag that shortens the list of bad joins doesn't scroll the page" {
  tab = open_tab("/#make")
  tab.resize(1400, 900)
  tab.click("Start from a row")
  tab.scroll_by(css("body"), 0.0, 2000.0)
  board = tab.bounding_box(css(".board-printed .board"))
  hand = take_hold(tab, "Juno")
  for _ in 0..2 {
    hand.move_diagonally(-5.0 * centimeter(tab))
    expect tab.count(css(".report li")) == 12
    expect tab.bounding_box(css(".board-printed .board")) == board
  }

  hand.let_go()
  expect tab.value("Above the cut") == "700"
}
