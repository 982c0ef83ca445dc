// What fingers do to the pictures, on a phone.
import random
import test_tabs { BrowserTab, css }
import ./gestures { Grip, drag, open_on_a_phone, take_hold }
import ./maker { finished, height_of, heights, layout, picked, sample_heights }
import ./saves { saved_text }

with test_tabs

fn expect_the_sample(tab: BrowserTab) {
  expect heights(tab) == sample_heights and tab.is_visible(finished)
  expect tab.is_disabled("Undo") and saved_text(tab) is none
}

test "a tap that slips picks Ben, and moves neither him nor the scissors" {
  tab = open_on_a_phone()
  for (grip, pixels) in [("Ben", 1.0), ("Ben", 8.0), ("The long cut", 5.0)] {
    drag(tab, grip, down: pixels, using: :finger)
    expect picked(tab) == "Ben"
    expect_the_sample(tab)
  }
}

test "a finger's drag is measured from where it came down, even once it's back near there" {
  tab = open_on_a_phone()
  drag(tab, "Cleo", down: -10.0, using: :finger)
  expect height_of(tab, "Cleo") == 80
  tab.click("Undo")
  expect height_of(tab, "Cleo") == 60 and tab.is_disabled("Undo")

  finger = take_hold(tab, "Cleo", using: :finger)
  for pixels in [-10.0, -2.0] { finger.move(down: pixels) }
  finger.let_go()
  expect height_of(tab, "Cleo") == 64
}

test "the mouse drags from its first pixel" {
  tab = open_on_a_phone()
  tab.point_at("Cleo", 10.0, 30.0)
  tab.pointer_down()
  tab.point_at("Cleo", 10.0, 28.0)
  tab.pointer_up()
  expect height_of(tab, "Cleo") == 64
}

// Each point of the path is so many pixels right of where the finger comes down, and so many below.
fn expect_a_tap_or_the_mouses_drag(tab: BrowserTab, grip: Grip, path: [(Int, Int)]) {
  at_rest = layout(tab)
  mouse = take_hold(tab, grip.target())
  var by_mouse = List<List<F64>>()
  for (right, down) in path {
    mouse.move(right: F64(right), down: F64(down))
    by_mouse.push(layout(tab))
  }

  tab.press("escape")
  mouse.let_go()

  finger = take_hold(tab, grip.target(), using: :finger)
  var is_drag = false
  for index, (right, down) in path {
    finger.move(right: F64(right), down: F64(down))
    if right * right + down * down > 8 * 8 { is_drag = true }
    expect layout(tab) == if is_drag { by_mouse[index] } else { at_rest }
  }

  held = layout(tab)
  finger.let_go()
  expect layout(tab) == held
  if held != at_rest { tab.click("Undo") }
  expect layout(tab) == at_rest and tab.is_disabled("Undo")
}

test "a finger moves nothing until it's been over 8 pixels away, and then does as the mouse would" {
  set_time_limit(120s)
  grip = each(Grip.all)
  tab = open_on_a_phone()
  var rng = random.new(u64(Int(grip)))
  for reach in [3, 6, 7, 9, 12, 16, 24] {
    var path = List<(Int, Int)>()
    for _ in 0..3 {
      path.push((rng.below(2 * reach + 1) - reach, rng.below(2 * reach + 1) - reach))
    }

    expect_a_tap_or_the_mouses_drag(tab, grip, path)
  }
}

test "the 8 pixels are in a straight line, however far the finger wanders inside them" {
  set_time_limit(120s)
  tab = open_on_a_phone()
  expect_a_tap_or_the_mouses_drag(tab, :whole, [(0, 8), (0, -8), (5, 6), (6, 6)])
  expect_a_tap_or_the_mouses_drag(tab, :long_cut, [(8, 0), (0, 3), (8, 1), (0, 3)])
}

test "a pinch on Cleo and Ivo moves neither, even if it began as a drag of Cleo" {
  tab = open_on_a_phone()
  cleo = take_hold(tab, "Cleo", using: :finger)
  if each(false, true) {
    cleo.move(down: -10.0)
    expect height_of(tab, "Cleo") == 80
  }

  ivo = take_hold(tab, "Ivo", using: :second_finger)
  cleo.move(right: -30.0, down: 10.0)
  ivo.move(right: 60.0)
  for finger in [cleo, ivo] { finger.let_go() }
  expect_the_sample(tab)
}

// These fingers never spread, so the browser doesn't take them over, and it's all up to the page.
test "once two fingers have been down together, neither changes the design, whichever lifts first" {
  set_time_limit(120s)
  grip = each(Grip.all).target()
  bare_picture = css(".board-printed .picture")
  tab = open_on_a_phone()
  at_rest = layout(tab)
  for (first, pixels, second) in [
    (grip, 0.0, "Kit"),
    (grip, 30.0, "Kit"),
    (grip, 30.0, bare_picture),
    (bare_picture, 0.0, grip),
  ] {
    for (lifted, left) in [(0, 1), (1, 0)] {
      finger = take_hold(tab, first, using: :finger)
      finger.move_diagonally(pixels)
      fingers = [finger, take_hold(tab, second, using: :second_finger)]
      expect layout(tab) == at_rest
      fingers[lifted].let_go()
      fingers[left].move_diagonally(20.0)
      fingers[left].let_go()
      expect layout(tab) == at_rest and tab.is_disabled("Undo")
    }
  }

  expect_the_sample(tab)
}
