// Who gets the keys and the sliders.
import test_tabs { BrowserTab, css }
import ./maker { heights, open_on_a_phone, picked, sample_heights, slide, touch }

with test_tabs

// A browser gives the focus again to whatever had it.
fn go_to_another_tab_and_back(tab: BrowserTab) {
  tab.hide()
  tab.show()
  if tab.count(css(":focus")) > 0 { tab.fire_event(css(":focus"), "focus") }
}

test "after a tap on Ada and a finger's drag of Cleo, Cleo stays picked and gets the arrow keys" {
  (pixels, dragged_to) = each((10.0, 80), (20.0, 101))
  tab = open_on_a_phone()
  tab.tap("Ada")
  slide(tab, touch(tab, "Cleo"), down: -pixels)
  tab.finger_up()
  go_to_another_tab_and_back(tab)
  expect picked(tab) == "Cleo"
  tab.press("up")
  expect heights(tab)[..3] == [94, 5, dragged_to + 1]
  tab.press("right")
  expect picked(tab) == "Dev"
}

test "a letter that's typed during a finger's drag doesn't go in the name, or keep the move" {
  tab = open_on_a_phone()
  tab.tap("Name and dress")
  tab.tap("Name")
  slide(tab, touch(tab, "Esme"), down: -25.0)
  expect heights(tab)[4] > 70
  for key in ["e", "escape"] { tab.press(key) }
  tab.finger_up()
  expect heights(tab) == sample_heights and picked(tab) == "Esme" and tab.is_disabled("Undo")
}
