// What fingers do to the pictures, on a phone.
import test_tabs { BrowserTab, css }
import ./maker { heights, open_on_a_phone, picked, sample_heights, slide, touch }

with test_tabs

fn expect_the_sample(tab: BrowserTab) {
  expect heights(tab) == sample_heights and tab.is_visible("Finished! Every join fits.")
  expect tab.is_disabled("Undo") and tab.stored(:unsent, "extra-pupil") is none
}

test "a tap that slips picks Ben, and moves neither him nor the scissors" {
  tab = open_on_a_phone()
  for (grip, pixels) in [("Ben", 1.0), ("Ben", 8.0), ("The long cut", 5.0)] {
    slide(tab, touch(tab, grip), down: pixels)
    tab.finger_up()
    expect picked(tab) == "Ben"
    expect_the_sample(tab)
  }
}

test "a finger's drag is measured from where it came down, even once it's back near there" {
  tab = open_on_a_phone()
  slide(tab, touch(tab, "Cleo"), down: -10.0)
  tab.finger_up()
  expect heights(tab)[2] == 80
  tab.click("Undo")
  expect heights(tab)[2] == 60 and tab.is_disabled("Undo")

  start = touch(tab, "Cleo")
  for pixels in [-10.0, -2.0] { slide(tab, start, down: pixels) }
  tab.finger_up()
  expect heights(tab)[2] == 64
}

test "the mouse drags from its first pixel" {
  tab = open_on_a_phone()
  tab.point_at("Cleo", 10.0, 30.0)
  tab.pointer_down()
  tab.point_at("Cleo", 10.0, 28.0)
  tab.pointer_up()
  expect heights(tab)[2] == 64
}
