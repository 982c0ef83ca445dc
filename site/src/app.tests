import test_tabs { css, open_tab }
import ./workshop/gestures { open_with_a_touch_screen }
import ./workshop/maker { color_warning, finished, height_of, listed_moves, warnings }

with test_tabs

test "the example in README.md runs as shown" {
  tab = open_tab("/")
  tab.click("Make your own")
  expect tab.is_visible(finished)

  tab.click("Ada")
  for _ in 0..4 { tab.press("shift+up") }
  expect height_of(tab, "Ada") == 114 and tab.is_visible("Not finished: 11 of 13 joins fit.")
  expect tab.count(css(".fault-ring")) == 2

  tab.click("Pin this height")
  tab.click("Finish from here")
  expect tab.is_visible(finished) and warnings(tab) == [color_warning]
  expect listed_moves(tab) == [
    "Raised Cleo 2 cm. Raised Dev 6 cm. Raised Finn 12 cm. Raised Hana 13 cm. Raised Juno 8 cm.",
  ]

  tab.click("Match the colors")
  expect tab.is_visible(finished) and warnings(tab) == []

  tab.click("Name and dress")
  tab.type("Name", "Maya")
  tab.click("print it")
  expect tab.is_enabled("Print the puzzle") and tab.count(css(".paper-sheet")) == 2
  expect tab.texts(css(".paper-sheet .who")).has("Maya")
}

test "the trick leads on to the other screens, and Back returns" {
  tab = open_tab("/#nonsense")
  tab.click("Find out how it works")
  expect tab.is_visible("1. Everyone lends a sliver")
  tab.back()
  tab.click("make your own")
  expect tab.is_visible("Swapped")
}

test "on a phone, a link from the workshop shows the button that it's for" {
  set_time_limit(120s)
  (width, height) = each((844, 390), (390, 664), (375, 553))
  for (link, button) in [("print it", "Print the puzzle"), ("Try it out", "Swap the top pieces")] {
    tab = open_with_a_touch_screen(width: width, height: height)
    tab.tap(link)
    box = tab.bounding_box(button)
    expect tab.bounding_box(css("body")).y == 0.0
    expect 0.0 <= box.y and box.y + box.height <= F64(height)
    tab.close()
  }
}

// The window is so low that every screen scrolls.
test "every link on every screen opens another at its top, and Back returns to the same place" {
  set_time_limit(120s)
  tab = open_tab("/#make")
  tab.resize(844, 250)
  if each(false, true) { tab.click("Start from a row") }
  var followed = 0
  for screen in Screen.all {
    tab.click(screen.label)
    for link in tab.texts(css("a")) {
      tab.scroll_by(css("body"), 0.0, 40.0)
      tab.focus(link)
      before = tab.bounding_box(css("body")).y
      expect before < 0.0
      tab.press("enter")
      expect tab.address() != "/#{screen.name}" and tab.bounding_box(css("body")).y == 0.0

      // The keyboard goes on from the new screen, and not from the tabs.
      tab.press("tab")
      expect tab.count(css("[role='tabpanel'] :focus")) == 1
      tab.back()
      expect tab.bounding_box(css("body")).y == before
      followed += 1
    }
  }

  expect followed >= 4
}

test "every screen fits a phone" {
  tab = open_tab("/")
  tab.resize(360, 740)
  for label in ["How it works", "Make your own", "Print", "The trick"] {
    tab.click(label)
    expect not tab.overflows_horizontally(css("html"))
  }
}

test "fiddling at random breaks nothing" {
  set_time_limit(120s)
  tab = open_tab("/#make")
  tab.run_random_steps(80)
}
