// Each way to call off a move, but for a pinch (touch.tests) and a trade (trading.tests).
import test_tabs { BrowserTab, css, open_tab }
import ../reading { numbers }
import ./gestures {
  Grip, Hand, along, centimeter, open_with_a_touch_screen, take_hold, take_hold_at,
}
import ./maker { both_tops_of, height_of, id_of, top_of }
import ./saves { saved_text }

with test_tabs

test "Escape puts a pupil back, and ends the drag" {
  tab = open_tab("/#make")
  hand = take_hold(tab, css("[data-lower='0']"))
  hand.move(down: 30.0 * centimeter(tab))
  tab.press("escape")
  tab.point_at(css(".board-swapped .board"), 20.0, 20.0)
  hand.let_go()
  expect both_tops_of(tab, "Ada") == [660.0, 660.0]
}

test "Escape or Ctrl+Z puts back a slide, and not the step before it" {
  tab = open_tab("/#make")
  tab.press_in("Ada", "down")
  hand = take_hold_at(tab, along(tab, "Above the cut", 0.7))
  hand.move_to(along(tab, "Above the cut", 0.3))
  expect 30 < height_of(tab, "Ada") < 45
  tab.press(each("escape", "ctrl+z"))
  hand.move_to(along(tab, "Above the cut", 0.1))
  hand.let_go()
  expect height_of(tab, "Ada") == 93
  if each(true, false) {
    tab.reload()
    expect height_of(tab, "Ada") == 93
  } else {
    tab.click("Undo")
    expect height_of(tab, "Ada") == 94 and tab.is_disabled("Undo")
  }
}

test "Ctrl+Z puts back a drag, and not the step before it" {
  tab = open_tab("/#make")
  tab.press_in("Ada", "down")
  tab.point_at("Ada", 10.0, 10.0)
  tab.pointer_down()
  tab.point_at("Ada", 10.0, 50.0)
  tab.press("ctrl+z")
  tab.pointer_up()
  expect height_of(tab, "Ada") == 93
}

const sliders: List<Text> = [
  "Above the cut", "Width of head", "Width of body", "Width of arms", "Width of legs",
]

// Ada's height and widths, where the sliders' thumbs are, the cuts, and what's saved.
fn state_of(tab: BrowserTab) -> (List<Text>, List<Text>, List<F64>, Text?) {
  (
    tab.texts(css(".length")),
    sliders.map(slider => tab.value(slider)),
    numbers(tab, ".board-printed .piece-left svg", "viewBox"),
    saved_text(tab),
  )
}

// Ada is at 93 cm. Undo would give 94, and Redo 92.
fn take_two_steps_and_undo_one(tab: BrowserTab) {
  for _ in 0..2 { tab.press_in("Ada", "down") }
  tab.press("ctrl+z")
}

fn expect_the_same_steps(tab: BrowserTab) {
  expect height_of(tab, "Ada") == 93
  tab.press("ctrl+shift+z")
  expect height_of(tab, "Ada") == 92 and tab.is_disabled("Redo")
  for _ in 0..2 { tab.press("ctrl+z") }
  expect height_of(tab, "Ada") == 94 and tab.is_disabled("Undo")
  tab.press("ctrl+shift+z")
}

test "on any slider or handle, a move that's called off leaves the design, Undo and Redo alone" {
  set_time_limit(120s)
  key = each("escape", "ctrl+z", "ctrl+shift+z")
  tab = open_tab("/#make")
  take_two_steps_and_undo_one(tab)
  before = state_of(tab)
  for control in sliders + Grip.all.map(grip => grip.target_for(id_of("Ada"))) {
    hand = take_hold(tab, control)
    hand.move_diagonally(50.0)
    expect state_of(tab) != before

    // A key that's held down repeats.
    for pixels in [-30.0, 80.0] {
      tab.press(key)
      expect state_of(tab) == before
      hand.move_diagonally(pixels)
      expect state_of(tab) == before
    }

    hand.let_go()
    expect state_of(tab) == before
    expect_the_same_steps(tab)
  }
}

test "a slider that was called off keeps the focus, and its next slide is one step" {
  tab = open_tab("/#make")
  tab.focus("Ada")
  take_hold(tab, "Above the cut").move_diagonally(50.0)
  tab.press("escape")
  tab.pointer_up()
  expect tab.is_focused("Above the cut")

  hand = take_hold(tab, "Above the cut")
  for pixels in [-20.0, -40.0] { hand.move_diagonally(pixels) }
  hand.let_go()
  expect height_of(tab, "Ada") < 65
  tab.press("ctrl+z")
  expect height_of(tab, "Ada") == 94 and tab.is_disabled("Undo")
}

test "a finger's move is called off too, even if the focus has gone to a field" {
  tab = open_with_a_touch_screen()
  take_two_steps_and_undo_one(tab)
  before = state_of(tab)
  tab.finger_down("Above the cut", 100.0, 8.0)
  tab.finger_move("Above the cut", 40.0, 8.0)
  expect height_of(tab, "Ada") < 93
  tab.press("escape")
  tab.finger_move("Above the cut", 20.0, 8.0)
  tab.finger_up()
  expect state_of(tab) == before

  tab.click("Name and dress")
  tab.finger_down("Ada", 20.0, 20.0)
  tab.finger_move("Ada", 20.0, 60.0)
  tab.focus("Name")
  expect height_of(tab, "Ada") < 93 and tab.is_focused("Name")
  tab.press("ctrl+z")
  tab.finger_up()
  tab.focus("Ada")
  expect_the_same_steps(tab)
}

test "a second finger can't take over, and a canceled touch puts the pupil back" {
  tab = open_with_a_touch_screen()
  tab.finger_down("Cleo", 20.0, 20.0)
  tab.finger_down("Kit", 20.0, 20.0, finger: 2)
  tab.finger_move("Kit", 20.0, 60.0, finger: 2)
  tab.finger_up(finger: 2)
  expect both_tops_of(tab, "Cleo") == [1000.0, 1000.0]
    and both_tops_of(tab, "Kit") == [360.0, 360.0]
  tab.finger_up()

  tab.finger_down("Cleo", 20.0, 20.0)
  tab.finger_move("Cleo", 20.0, 60.0)
  expect both_tops_of(tab, "Cleo")[0] > 1000.0
  tab.cancel_touch()
  expect both_tops_of(tab, "Cleo") == [1000.0, 1000.0]
}

test "a second finger on a slider doesn't keep a drag that's then called off" {
  tab = open_with_a_touch_screen()
  take_two_steps_and_undo_one(tab)
  before = state_of(tab)
  tab.finger_down("Ada", 20.0, 20.0)
  tab.finger_move("Ada", 20.0, 60.0)
  tab.finger_down("Width of head", 100.0, 8.0, finger: 2)
  tab.finger_move("Width of head", 40.0, 8.0, finger: 2)
  tab.finger_up(finger: 2)
  tab.press("escape")
  tab.finger_up()
  expect state_of(tab) == before
  expect_the_same_steps(tab)
}

test "a slide is called off by an interrupted touch, or by leaving the workshop" {
  tab = open_with_a_touch_screen(address: "/")
  tab.click("Make your own")
  take_two_steps_and_undo_one(tab)
  before = state_of(tab)
  tab.finger_down("Above the cut", 100.0, 8.0)
  tab.finger_move("Above the cut", 40.0, 8.0)
  expect height_of(tab, "Ada") < 93
  if each(true, false) {
    tab.cancel_touch()
  } else {
    tab.back()
    tab.finger_up()
    tab.forward()
  }

  expect state_of(tab) == before
  expect_the_same_steps(tab)
}

test "leaving the workshop in the middle of a drag puts the pupil back" {
  tab = open_tab("/")
  tab.click("Make your own")
  tab.point_at(css("#pupil-0"), 10.0, 10.0)
  tab.pointer_down()
  tab.point_at(css("#pupil-0"), 10.0, 60.0)
  expect top_of(tab, "Ada") > 660.0
  tab.back()
  tab.pointer_up()
  tab.click("Make your own")
  tab.hover(css("#pupil-1"))
  expect top_of(tab, "Ada") == 660.0
}

// Cleo starts at 60 cm.
fn hold_cleo_at_80(tab: BrowserTab) -> Hand {
  hand = take_hold(tab, "Cleo")
  hand.move(down: -20.0 * centimeter(tab))
  expect height_of(tab, "Cleo") == 80
  hand
}

test "a drag is called off when the window loses the focus" {
  tab = open_tab("/#make")
  hand = hold_cleo_at_80(tab)
  tab.hide()
  tab.show()
  expect height_of(tab, "Cleo") == 60
  hand.move(down: -40.0 * centimeter(tab))
  hand.let_go()
  expect height_of(tab, "Cleo") == 60 and tab.is_disabled("Undo")
}

test "an arrow key calls off a drag, and takes its own step from where the drag began" {
  tab = open_tab("/#make")
  hand = hold_cleo_at_80(tab)
  tab.press("up")
  expect height_of(tab, "Cleo") == 61
  hand.move(down: -40.0 * centimeter(tab))
  hand.let_go()
  expect height_of(tab, "Cleo") == 61
  tab.click("Undo")
  expect height_of(tab, "Cleo") == 60 and tab.is_disabled("Undo")
}
