import test_tabs { BrowserTab, css, open_tab }
import ../reading { numbers }
import ./gestures { along, take_hold_at }
import ./maker { top_of }

with test_tabs

test "the close-up shows the halves that meet the chosen pupil's" {
  tab = open_tab("/#make")
  tab.focus(css("#pupil-2"))
  expect tab.texts(css(".close-up span")) == ["Under Gus", "As printed", "On Juno"]
  expect tab.texts(css(".length")) == ["60 cm", "33 cm", "25 cm", "6.7 cm", "10.4 cm"]
  expect numbers(tab, "[data-join='0'] svg:first-of-type", "viewBox")
    == [-260.0, -150.0, 520.0, 630.0]
  expect numbers(tab, "[data-join='2'] svg:last-of-type", "viewBox")
    == [-260.0, 720.0, 520.0, 580.0]

  tab.focus(css("#pupil-1"))
  expect tab.texts(css(".close-up span")) == ["Under nobody", "As printed", "On Ivo"]
}

test "widening a cut part spoils both of its joins, and widening another spoils none" {
  tab = open_tab("/#make")
  tab.focus(css("#pupil-2"))
  tab.type("Width of head", "400")
  expect tab.count(css(".report li")) == 0 and tab.count(css(".raw-edge")) == 0

  tab.type("Width of body", "270")
  expect tab.count(css(".raw-edge")) == 4
  expect tab.texts(css(".report li")) == [
    "Gus on Cleo. At the body, 25 cm meets 27 cm.",
    "Cleo on Juno. At the body, 27 cm meets 25 cm.",
  ]
}

test "the slider sets a height, and the hint finds one that works" {
  tab = open_tab("/#make")
  tab.type("Above the cut", "900")
  expect top_of(tab, "Esme") == 700.0
  tab.click("Use the suggested height")
  expect tab.value("Above the cut") == "260" and tab.count(css(".report li")) == 0
}

test "a slide is kept once it's over" {
  tab = open_tab("/#make")
  tab.type("Width of legs", "110")
  tab.focus("Width of arms")
  tab.reload()
  expect tab.value("Width of legs") == "110"
}

// Kit's feet end up well above the cut, so that "Above the cut" is at its right end.
fn raise_kit_to_the_ceiling() -> BrowserTab {
  tab = open_tab("/#make")
  for _ in 0..5 { tab.press_in("Kit", "shift+up") }
  tab
}

// Slides from one fraction of a slider's length to another, by way of its middle.
fn slide_through_the_middle(tab: BrowserTab, slider: Str, from: F64, to: F64) {
  hand = take_hold_at(tab, along(tab, slider, from))
  for stop in [0.5, to] { hand.move_to(along(tab, slider, stop)) }
  hand.let_go()
}

test "a slide that ends where it began is kept too" {
  tab = raise_kit_to_the_ceiling()
  slide_through_the_middle(tab, "Above the cut", 1.0, 1.0)
  expect top_of(tab, "Kit") == 300.0
  tab.reload()
  expect top_of(tab, "Kit") == 300.0
}

test "wherever a slider is let go, what's drawn is what's kept" {
  set_time_limit(120s)
  slider = each("Above the cut", "Width of head")
  tab = raise_kit_to_the_ceiling()
  head = ".board-printed .piece-base [data-column='11'] [data-part='head']"
  for (from, to) in [(1.0, 1.0), (1.0, 0.0), (0.0, 0.0), (0.0, 0.7), (0.7, 0.7)] {
    tab.focus("Kit")
    slide_through_the_middle(tab, slider, from, to)
    drawn = (top_of(tab, "Kit"), numbers(tab, head, "points"))
    tab.reload()
    expect (top_of(tab, "Kit"), numbers(tab, head, "points")) == drawn
  }
}
