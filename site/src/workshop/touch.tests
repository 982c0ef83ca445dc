// What fingers do to the pictures, on a phone.
import random
import test_tabs { BrowserTab, css }
import ./maker {
  Grip, heights, layout, open_on_a_phone, picked, point_past, sample_heights, slide, take_hold,
  touch,
}

with test_tabs

fn expect_the_sample(tab: BrowserTab) {
  expect heights(tab) == sample_heights and tab.is_visible("Finished! Every join fits.")
  expect tab.is_disabled("Undo") and tab.stored(:unsent, "extra-pupil") is none
}

test "a tap that slips picks Ben, and moves neither him nor the scissors" {
  tab = open_on_a_phone()
  for (grip, pixels) in [("Ben", 1.0), ("Ben", 8.0), ("The long cut", 5.0)] {
    slide(tab, touch(tab, grip), down: pixels)
    tab.finger_up()
    expect picked(tab) == "Ben"
    expect_the_sample(tab)
  }
}

test "a finger's drag is measured from where it came down, even once it's back near there" {
  tab = open_on_a_phone()
  slide(tab, touch(tab, "Cleo"), down: -10.0)
  tab.finger_up()
  expect heights(tab)[2] == 80
  tab.click("Undo")
  expect heights(tab)[2] == 60 and tab.is_disabled("Undo")

  start = touch(tab, "Cleo")
  for pixels in [-10.0, -2.0] { slide(tab, start, down: pixels) }
  tab.finger_up()
  expect heights(tab)[2] == 64
}

test "the mouse drags from its first pixel" {
  tab = open_on_a_phone()
  tab.point_at("Cleo", 10.0, 30.0)
  tab.pointer_down()
  tab.point_at("Cleo", 10.0, 28.0)
  tab.pointer_up()
  expect heights(tab)[2] == 64
}

// Each point of the path is so many pixels right of where the finger comes down, and so many below.
fn expect_a_tap_or_the_mouses_drag(tab: BrowserTab, grip: Grip, path: [(Int, Int)]) {
  at_rest = layout(tab)
  start = take_hold(tab, grip.target())
  var by_mouse = List<List<F64>>()
  for (right, down) in path {
    point_past(tab, (start.0 + F64(right), start.1 + F64(down)), 0.0)
    by_mouse.push(layout(tab))
  }

  tab.press("escape")
  tab.pointer_up()

  _ = touch(tab, grip.target())
  var is_drag = false
  for index, (right, down) in path {
    slide(tab, start, right: F64(right), down: F64(down))
    if right * right + down * down > 8 * 8 { is_drag = true }
    expect layout(tab) == if is_drag { by_mouse[index] } else { at_rest }
  }

  held = layout(tab)
  tab.finger_up()
  expect layout(tab) == held
  if held != at_rest { tab.click("Undo") }
  expect layout(tab) == at_rest and tab.is_disabled("Undo")
}

test "a finger moves nothing until it's been over 8 pixels away, and then does as the mouse would" {
  set_time_limit(120s)
  grip = each(Grip.all)
  tab = open_on_a_phone()
  var rng = random.new(u64(Int(grip)))
  for reach in [3, 6, 7, 9, 12, 16, 24] {
    var path = List<(Int, Int)>()
    for _ in 0..3 {
      path.push((rng.below(2 * reach + 1) - reach, rng.below(2 * reach + 1) - reach))
    }

    expect_a_tap_or_the_mouses_drag(tab, grip, path)
  }
}

test "the 8 pixels are in a straight line, however far the finger wanders inside them" {
  set_time_limit(120s)
  tab = open_on_a_phone()
  expect_a_tap_or_the_mouses_drag(tab, :whole_cleo, [(0, 8), (0, -8), (5, 6), (6, 6)])
  expect_a_tap_or_the_mouses_drag(tab, :long_cut, [(8, 0), (0, 3), (8, 1), (0, 3)])
}

test "a pinch on Cleo and Ivo moves neither, even if it began as a drag of Cleo" {
  tab = open_on_a_phone()
  cleo = touch(tab, "Cleo")
  if each(false, true) {
    slide(tab, cleo, down: -10.0)
    expect heights(tab)[2] == 80
  }

  ivo = touch(tab, "Ivo", finger: 2)
  slide(tab, cleo, right: -30.0, down: 10.0)
  slide(tab, ivo, right: 60.0, finger: 2)
  for finger in [1, 2] { tab.finger_up(finger: finger) }
  expect_the_sample(tab)
}

// These fingers never spread, so the browser doesn't take them over, and it's all up to the page.
test "once two fingers have been down together, neither changes the design, whichever lifts first" {
  set_time_limit(120s)
  grip = each(Grip.all).target()
  bare_picture = css(".board-printed .picture")
  tab = open_on_a_phone()
  at_rest = layout(tab)
  for (first, pixels, second) in [
    (grip, 0.0, "Kit"),
    (grip, 30.0, "Kit"),
    (grip, 30.0, bare_picture),
    (bare_picture, 0.0, grip),
  ] {
    for (lifted, left) in [(1, 2), (2, 1)] {
      start = touch(tab, first)
      slide(tab, start, right: pixels, down: pixels)
      starts = [start, touch(tab, second, finger: 2)]
      expect layout(tab) == at_rest
      tab.finger_up(finger: lifted)
      slide(tab, starts[left - 1], right: 20.0, down: 20.0, finger: left)
      tab.finger_up(finger: left)
      expect layout(tab) == at_rest and tab.is_disabled("Undo")
    }
  }

  expect_the_sample(tab)
}
