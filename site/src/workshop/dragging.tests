import test_tabs { BrowserTab, css, open_tab }
import ../reading { numbers }
import ./gestures {
  Grip, Point, along, centimeter, open_with_a_touch_screen, take_hold, take_hold_at,
}
import ./maker { height_of, id_of, top_of }
import ./saves { saved_text }

with test_tabs

test "Escape or Ctrl+Z puts back a slide, and not the step before it" {
  tab = open_tab("/#make")
  tab.press_in("Ada", "down")
  hand = take_hold_at(tab, along(tab, "Above the cut", 0.7))
  hand.move_to(along(tab, "Above the cut", 0.3))
  expect 30 < height_of(tab, "Ada") < 45
  tab.press(each("escape", "ctrl+z"))
  hand.move_to(along(tab, "Above the cut", 0.1))
  hand.let_go()
  expect height_of(tab, "Ada") == 93
  if each(true, false) {
    tab.reload()
    expect height_of(tab, "Ada") == 93
  } else {
    tab.click("Undo")
    expect height_of(tab, "Ada") == 94 and tab.is_disabled("Undo")
  }
}

test "Ctrl+Z puts back a drag, and not the step before it" {
  tab = open_tab("/#make")
  tab.press_in("Ada", "down")
  tab.point_at("Ada", 10.0, 10.0)
  tab.pointer_down()
  tab.point_at("Ada", 10.0, 50.0)
  tab.press("ctrl+z")
  tab.pointer_up()
  expect height_of(tab, "Ada") == 93
}

const sliders: List<Text> = [
  "Above the cut", "Width of head", "Width of body", "Width of arms", "Width of legs",
]

// Ada's height and widths, where the sliders' thumbs are, the cuts, and what's saved.
fn state_of(tab: BrowserTab) -> (List<Text>, List<Text>, List<F64>, Text?) {
  (
    tab.texts(css(".length")),
    sliders.map(slider => tab.value(slider)),
    numbers(tab, ".board-printed .piece-left svg", "viewBox"),
    saved_text(tab),
  )
}

// Ada is at 93 cm. Undo would give 94, and Redo 92.
fn take_two_steps_and_undo_one(tab: BrowserTab) {
  for _ in 0..2 { tab.press_in("Ada", "down") }
  tab.press("ctrl+z")
}

fn expect_the_same_steps(tab: BrowserTab) {
  expect height_of(tab, "Ada") == 93
  tab.press("ctrl+shift+z")
  expect height_of(tab, "Ada") == 92 and tab.is_disabled("Redo")
  for _ in 0..2 { tab.press("ctrl+z") }
  expect height_of(tab, "Ada") == 94 and tab.is_disabled("Undo")
  tab.press("ctrl+shift+z")
}

test "on any slider or handle, a move that's called off leaves the design, Undo and Redo alone" {
  set_time_limit(120s)
  key = each("escape", "ctrl+z", "ctrl+shift+z")
  tab = open_tab("/#make")
  take_two_steps_and_undo_one(tab)
  before = state_of(tab)
  for control in sliders + Grip.all.map(grip => grip.target_for(id_of("Ada"))) {
    hand = take_hold(tab, control)
    hand.move_diagonally(50.0)
    expect state_of(tab) != before

    // A key that's held down repeats.
    for pixels in [-30.0, 80.0] {
      tab.press(key)
      expect state_of(tab) == before
      hand.move_diagonally(pixels)
      expect state_of(tab) == before
    }

    hand.let_go()
    expect state_of(tab) == before
    expect_the_same_steps(tab)
  }
}

test "a slider that was called off keeps the focus, and its next slide is one step" {
  tab = open_tab("/#make")
  tab.focus("Ada")
  take_hold(tab, "Above the cut").move_diagonally(50.0)
  tab.press("escape")
  tab.pointer_up()
  expect tab.is_focused("Above the cut")

  hand = take_hold(tab, "Above the cut")
  for pixels in [-20.0, -40.0] { hand.move_diagonally(pixels) }
  hand.let_go()
  expect height_of(tab, "Ada") < 65
  tab.press("ctrl+z")
  expect height_of(tab, "Ada") == 94 and tab.is_disabled("Undo")
}

test "a finger's move is called off too, even if the focus has gone to a field" {
  tab = open_with_a_touch_screen()
  take_two_steps_and_undo_one(tab)
  before = state_of(tab)
  tab.finger_down("Above the cut", 100.0, 8.0)
  tab.finger_move("Above the cut", 40.0, 8.0)
  expect height_of(tab, "Ada") < 93
  tab.press("escape")
  tab.finger_move("Above the cut", 20.0, 8.0)
  tab.finger_up()
  expect state_of(tab) == before

  tab.click("Name and dress")
  tab.finger_down("Ada", 20.0, 20.0)
  tab.finger_move("Ada", 20.0, 60.0)
  tab.focus("Name")
  expect height_of(tab, "Ada") < 93 and tab.is_focused("Name")
  tab.press("ctrl+z")
  tab.finger_up()
  tab.focus("Ada")
  expect_the_same_steps(tab)
}

test "a second finger on a slider doesn't keep a drag that's then called off" {
  tab = open_with_a_touch_screen()
  take_two_steps_and_undo_one(tab)
  before = state_of(tab)
  tab.finger_down("Ada", 20.0, 20.0)
  tab.finger_move("Ada", 20.0, 60.0)
  tab.finger_down("Width of head", 100.0, 8.0, finger: 2)
  tab.finger_move("Width of head", 40.0, 8.0, finger: 2)
  tab.finger_up(finger: 2)
  tab.press("escape")
  tab.finger_up()
  expect state_of(tab) == before
  expect_the_same_steps(tab)
}

test "a slide is called off by an interrupted touch, or by leaving the workshop" {
  tab = open_with_a_touch_screen(address: "/")
  tab.click("Make your own")
  take_two_steps_and_undo_one(tab)
  before = state_of(tab)
  tab.finger_down("Above the cut", 100.0, 8.0)
  tab.finger_move("Above the cut", 40.0, 8.0)
  expect height_of(tab, "Ada") < 93
  if each(true, false) {
    tab.cancel_touch()
  } else {
    tab.back()
    tab.finger_up()
    tab.forward()
  }

  expect state_of(tab) == before
  expect_the_same_steps(tab)
}

// Turns the wheel where the pointer is.
fn scroll(tab: BrowserTab, pixels: F64) {
  top = tab.bounding_box(css("body")).y
  tab.scroll_by(css("body"), 0.0, pixels)
  expect tab.bounding_box(css("body")).y == top - pixels
}

test "after a scroll, the pointer is where it was on Ada's head" {
  tab = open_tab("/#make")
  tab.resize(1400, 600)
  ada_box = tab.bounding_box("Ada")
  hand = take_hold_at(tab, Point { x: ada_box.x + 20.0, y: ada_box.y + 30.0 })
  scroll(tab, 40.0)
  hand.move_diagonally(2.0)
  expect (hand.start.y + 2.0 - tab.bounding_box("Ada").y - 30.0).abs() <= centimeter(tab)
}

// How far down the window an edge of one of Ada's grips is. The long cut makes the other edge of a
// half.
fn edge_of(tab: BrowserTab, grip: Grip) -> F64 {
  box = tab.bounding_box(grip.target_for(id_of("Ada")))
  if grip == :lower_half { box.y + box.height } else { box.y }
}

test "whatever is held stays under the pointer, as the page scrolls either way" {
  set_time_limit(120s)
  (width, height) = each((1400, 600), (700, 800))
  tab = open_tab("/#make")
  tab.resize(width, height)
  scroll(tab, 100.0)
  for grip in Grip.all.filter(it => it != :short_cut) {
    edge = edge_of(tab, grip)
    hand = take_hold(tab, grip.target_for(id_of("Ada")))
    for index, pixels in [8.0, -20.0, 12.0] {
      scroll(tab, pixels)
      hand.move_diagonally(F64(index))
      expect (edge_of(tab, grip) - edge - F64(index)).abs() <= centimeter(tab)
    }

    tab.press("escape")
    hand.let_go()
  }
}

test "a scroll takes a pupil no further than the picture has room for" {
  tab = open_tab("/#make")
  tab.resize(1400, 400)
  hand = take_hold(tab, "Ada")
  scroll(tab, 150.0)
  hand.move_diagonally(1.0)
  hand.let_go()
  expect top_of(tab, "Ada") == 1650.0
}

// The press gives the focus to the Ada who is in the other picture.
test "a press in the swapped picture doesn't scroll to the printed one, or move the pupil" {
  tab = open_tab("/#make")
  tab.resize(700, 500)
  scroll(tab, each(300.0, 500.0))
  grip = css("[data-upper='0']")
  before = tab.bounding_box(grip)
  take_hold(tab, grip).move_diagonally(0.25)
  expect tab.bounding_box(grip) == before
  tab.pointer_up()
  expect height_of(tab, "Ada") == 94 and tab.is_focused("Ada")
}

// Were the page to get shorter, it would scroll, and take the picture from under the pointer.
test "a drag that shortens the list of bad joins doesn't scroll the page" {
  tab = open_tab("/#make")
  tab.resize(1400, 900)
  tab.click("Start from a row")
  tab.scroll_by(css("body"), 0.0, 2000.0)
  board = tab.bounding_box(css(".board-printed .board"))
  hand = take_hold(tab, "Juno")
  for _ in 0..2 {
    hand.move_diagonally(-5.0 * centimeter(tab))
    expect tab.count(css(".report li")) == 12
    expect tab.bounding_box(css(".board-printed .board")) == board
  }

  hand.let_go()
  expect tab.value("Above the cut") == "700"
}
