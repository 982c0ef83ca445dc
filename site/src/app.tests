import test_tabs { css, open_tab }
import ./reading { drawn_top }

with test_tabs

test "the trick leads on to the other screens, and Back returns" {
  tab = open_tab("/#nonsense")
  tab.click("Find out how it works")
  expect tab.is_visible("1. Everyone lends a sliver")
  tab.back()
  tab.click("make your own")
  expect tab.is_visible("Swapped")
}

test "leaving the workshop in the middle of a drag puts the pupil back" {
  tab = open_tab("/")
  tab.click("Make your own")
  tab.point_at(css("#pupil-0"), 10.0, 10.0)
  tab.pointer_down()
  tab.point_at(css("#pupil-0"), 10.0, 60.0)
  expect drawn_top(tab, ".board-printed", 0) > 660.0
  tab.back()
  tab.pointer_up()
  tab.click("Make your own")
  tab.hover(css("#pupil-1"))
  expect drawn_top(tab, ".board-printed", 0) == 660.0
}

test "every screen fits a phone" {
  tab = open_tab("/")
  tab.resize(360, 740)
  for label in ["How it works", "Make your own", "Print", "The trick"] {
    tab.click(label)
    expect not tab.overflows_horizontally(css("html"))
  }
}

test "fiddling at random breaks nothing" {
  set_time_limit(120s)
  tab = open_tab("/#make")
  tab.run_random_steps(80)
}
