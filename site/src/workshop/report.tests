import test_tabs { BrowserTab, css, open_tab }
import ../reading { drawn_top, numbers }

with test_tabs

const finished = "Finished! Every join fits."
const sample_notice = "Your design isn't finished, so this is the sample class."

fn nudge(tab: BrowserTab, handle: Str, key: Str, times: Int = 1) {
  for _ in 0..times { tab.press_in(handle, key) }
}

// Leaves this many centimeters of a pupil above the cut.
fn put(tab: BrowserTab, pupil: Str, centimeters: Int) {
  tab.focus(pupil)
  tab.type("Above the cut", "{10 * centimeters}")
  tab.focus(pupil)
}

test "a mismatch is found, ringed and hidden, and then the trick uses the new design" {
  tab = open_tab("/#make")
  expect tab.is_visible(finished) and tab.is_disabled("Match the widths")

  // The cuts through the heads were 285, 330, 330 and 294 mm, and have been matched at 309.
  // A centimeter further down, Ben's is 9 mm wider.
  nudge(tab, "Ben", "up")
  expect tab.is_visible("Not finished: 12 of 13 joins fit.") and not tab.is_visible(finished)
  expect tab.texts(css(".report li")) == ["Ben on Ivo. At the head, 31.8 cm meets 30.9 cm."]
  expect tab.attribute(css(".fault-ring"), "data-column") == "9"

  tab.click("Match the widths")
  expect tab.is_visible(finished) and tab.count(css(".fault-ring")) == 0
  tab.click("Try it out")
  expect drawn_top(tab, ".trick", 1) == 1540.0
  expect not tab.has_text(css("main"), sample_notice)
}

test "matching widths doesn't finish a design that has a part with no partner" {
  tab = open_tab("/#make")
  nudge(tab, "Ben", "up", times: 4)
  tab.click("Match the widths")
  expect tab.texts(css(".report li"))
    == ["Nobody on Ben. Nothing meets the head below the cut. Lower Ben."]
  tab.click("The trick")
  expect tab.has_text(css("main"), sample_notice) and drawn_top(tab, ".trick", 1) == 1550.0
}

test "a pupil who is too high spoils the joins on both sides" {
  tab = open_tab("/#make")
  nudge(tab, "Hana", "shift+up", times: 3)
  expect tab.texts(css(".report li")) == [
    "Ada on Hana. A missing 25 cm is too much to hide. Raise Ada, or lower Hana.",
    "Hana on Dev. The same 5 cm shows twice. Raise Dev, or lower Hana.",
  ]

  tab.click(css(".report li:first-child button"))
  for _ in 0..3 { tab.press("shift+down") }
  expect tab.is_visible(finished)
}

test "a cut through the ears is reported against their owner" {
  tab = open_tab("/#make")
  nudge(tab, "Esme", "shift+up")
  expect tab.texts(css(".report li")) == [
    "Ivo on Esme. Half of each ear is left. Move Esme a little.",
    "Esme on Lola. Half of each ear is left. Move Esme a little.",
  ]
}

test "legs can't stop short on the box" {
  tab = open_tab("/#make")
  nudge(tab, "Kit", "shift+down")
  expect tab.texts(css(".report li"))
    == ["Kit on the box. Nothing meets the legs above the cut. Raise Kit."]
}

test "a level row gains nobody, and the page can solve it for the maker's own cuts" {
  tab = open_tab("/#make")
  nudge(tab, "The short cut", "left", times: 2)
  tab.click("Start from a row")
  expect tab.texts(css(".boards figcaption b")) == ["12 heads", "12 heads"]
  expect tab.is_visible("Not finished: 0 of 13 joins fit.")
  expect tab.is_disabled("Match the colors")

  tab.click("Solve it for me")
  expect tab.texts(css(".boards figcaption b")) == ["12 heads", "13 heads"]
  expect tab.is_visible(finished)
  expect numbers(tab, ".board-printed .piece-left svg", "width") == [3.0 * 520.0]
}

test "a child with no face isn't finished, even if the widths match, and isn't printed" {
  tab = open_tab("/#make")
  put(tab, "Esme", 23)
  put(tab, "Lola", 41)

  // Lola's chin is rounded by 72 mm there, so this leaves the 309 mm of the other heads.
  tab.type("Width of head", "381")
  tab.focus("Lola")
  expect tab.count(css(".raw-edge")) == 0
  expect tab.texts(css(".report h2")) == ["Not finished: 12 of 13 joins fit."]

  tab.click("Print")
  expect tab.has_text(css("main"), sample_notice)
  expect drawn_top(tab, "#cut-out", 4) == 1340.0 and drawn_top(tab, "#cut-out", 12) == 1220.0
}
