import test_tabs { BrowserTab, css, open_tab }
import ../reading { drawn_top, numbers }
import ./maker { color_warning, finished, glasses_warning, nudge, put, warnings }
import ./saves { saved_design, saved_text, saved_with_no_eyes, store_text }

with test_tabs

const sample_notice = "Your design isn't finished, so this is the sample class."
const no_eyes = "Esme on Lola. This child is missing the eyes. Raise Esme, or lower Lola."

test "a mismatch is found, ringed and hidden, and then the trick uses the new design" {
  tab = open_tab("/#make")
  expect tab.is_visible(finished) and tab.is_disabled("Match the widths")

  // The cuts through the heads were 285, 330, 330 and 294 mm, and have been matched at 309.
  // A centimeter further down, Ben's is 9 mm wider.
  nudge(tab, "Ben", "up")
  expect tab.is_visible("Not finished: 12 of 13 joins fit.") and not tab.is_visible(finished)
  expect tab.texts(css(".report li")) == ["Ben on Ivo. At the head, 31.8 cm meets 30.9 cm."]
  expect tab.attribute(css(".fault-ring"), "data-column") == "9"

  tab.click("Match the widths")
  expect tab.is_visible(finished) and tab.count(css(".fault-ring")) == 0
  tab.click("Try it out")
  expect drawn_top(tab, ".trick", 1) == 1540.0
  expect not tab.has_text(css("main"), sample_notice)
}

test "matching widths doesn't finish a design that has a part with no partner" {
  tab = open_tab("/#make")
  nudge(tab, "Ben", "up", times: 4)
  tab.click("Match the widths")
  expect tab.texts(css(".report li"))
    == ["Nobody on Ben. Nothing meets the head below the cut. Lower Ben."]
  tab.click("The trick")
  expect tab.has_text(css("main"), sample_notice) and drawn_top(tab, ".trick", 1) == 1550.0
}

test "a pupil who is too high spoils the joins on both sides" {
  tab = open_tab("/#make")
  nudge(tab, "Hana", "shift+up", times: 3)
  expect tab.texts(css(".report li")) == [
    "Ada on Hana. A missing 25 cm is too much to hide. Raise Ada, or lower Hana.",
    "Hana on Dev. The same 5 cm shows twice. Raise Dev, or lower Hana.",
  ]

  tab.click(css(".report li:first-child button"))
  for _ in 0..3 { tab.press("shift+down") }
  expect tab.is_visible(finished)
}

test "a cut through the ears is reported against their owner" {
  tab = open_tab("/#make")
  nudge(tab, "Esme", "shift+up")
  expect tab.texts(css(".report li")) == [
    "Ivo on Esme. Half of each ear is left. Move Esme a little.",
    "Esme on Lola. Half of each ear is left. Move Esme a little.",
  ]

  tab.click(css(".report li:last-child button"))
  expect tab.is_focused(css("#pupil-4"))
}

test "legs can't stop short on the box" {
  tab = open_tab("/#make")
  nudge(tab, "Kit", "shift+down")
  expect tab.texts(css(".report li"))
    == ["Kit on the box. Nothing meets the legs above the cut. Raise Kit."]
}

test "a level row gains nobody, and the page can solve it for the maker's own cuts" {
  tab = open_tab("/#make")
  nudge(tab, "The short cut", "left", times: 2)
  tab.click("Start from a row")
  expect tab.texts(css(".boards figcaption b")) == ["12 heads", "12 heads"]
  expect tab.is_visible("Not finished: 0 of 13 joins fit.")
  expect tab.is_disabled("Match the colors")

  tab.click("Solve it for me")
  expect tab.texts(css(".boards figcaption b")) == ["12 heads", "13 heads"]
  expect tab.is_visible(finished)
  expect numbers(tab, ".board-printed .piece-left svg", "width") == [3.0 * 520.0]
}

test "solving leaves a color that changes at the cut for the maker to match" {
  tab = open_tab("/#make")
  tab.focus("Lola")
  tab.click("Name and dress")
  tab.click("Skin: deep brown")
  nudge(tab, "Ada", "shift+up", times: 4)
  tab.click("Solve it for me")
  expect tab.is_visible(finished)
  for (pupil, skin) in [("Esme", "Skin: golden"), ("Lola", "Skin: deep brown")] {
    tab.focus(pupil)
    expect tab.is_checked(skin)
  }

  expect warnings(tab) == [color_warning]
  tab.click("Match the colors")
  expect warnings(tab) == []
}

fn give_glasses(tab: BrowserTab, pupil: Str) {
  tab.focus(pupil)
  tab.click("Name and dress")
  tab.type("Face", "Glasses")
  tab.click("Fit the joins")
}

test "cut glasses are warned of in printed order, and only in a finished design" {
  tab = open_tab("/#make")
  expect warnings(tab) == []
  give_glasses(tab, "Ivo")

  // A head's sides are straight from 14 cm to 29, so the widths go on matching.
  put(tab, "Ivo", 20)
  expect tab.is_visible(finished) and warnings(tab) == []

  put(tab, "Ivo", 21)
  expect tab.is_visible(finished) and warnings(tab) == [glasses_warning("Ivo")]

  // Ivo comes before Esme in the chain.
  give_glasses(tab, "Esme")
  expect tab.is_visible(finished)
  expect warnings(tab) == [glasses_warning("Esme"), glasses_warning("Ivo")]

  put(tab, "Ada", 20)
  expect warnings(tab) == []
}

test "solving for another short cut keeps all sixty colors, and warns of Gus's glasses" {
  tab = open_tab("/#make")
  nudge(tab, "The short cut", "left")
  tab.click("Solve it for me")
  expect tab.is_visible(finished)
  expect warnings(tab) == [color_warning, glasses_warning("Gus")]

  expect saved_design(tab).pupils.map(it => it.look.crayons) == [
    [0, 4, 2, 0, 1], [1, 0, 3, 2, 2], [3, 0, 4, 4, 0], [0, 3, 0, 0, 4],
    [1, 2, 5, 3, 1], [4, 1, 4, 2, 0], [0, 5, 4, 1, 2], [0, 1, 1, 0, 3],
    [1, 2, 0, 1, 4], [2, 3, 4, 5, 1], [3, 0, 3, 0, 0], [1, 2, 2, 4, 5],
  ]
}

test "a child with no face isn't finished, even if the widths match, and isn't printed" {
  tab = open_tab("/#make")
  put(tab, "Esme", 23)
  put(tab, "Lola", 41)

  // Lola's chin is rounded by 72 mm there, so this leaves the 309 mm of the other heads.
  tab.type("Width of head", "381")
  tab.focus("Lola")
  expect tab.count(css(".raw-edge")) == 0
  expect tab.texts(css(".report h2")) == ["Not finished: 12 of 13 joins fit."]

  tab.click("Print")
  expect tab.has_text(css("main"), sample_notice)
  expect drawn_top(tab, "#cut-out", 4) == 1340.0 and drawn_top(tab, "#cut-out", 12) == 1220.0
}

test "a missing face is ringed and listed as a fault of height, ahead of a mismatch" {
  tab = open_tab("/#make")
  put(tab, "Esme", 23)
  put(tab, "Lola", 41)
  expect tab.is_visible("Not finished: 12 of 13 joins fit.")
  expect tab.texts(css(".report li"))
    == ["Esme on Lola. This child is missing the eyes and the mouth. Raise Esme, or lower Lola."]
  expect tab.attribute(css(".fault-ring"), "data-column") == "12"
  expect tab.count(css(".is-width")) == 0 and tab.is_disabled("Match the widths")
}

test "the mouth is missing until its last centimeter is below the cut" {
  tab = open_tab("/#make")
  for height in [42, 41] {
    put(tab, "Lola", height)
    expect tab.texts(css(".report li"))
      == ["Esme on Lola. This child is missing the mouth. Raise Esme, or lower Lola."]
  }

  put(tab, "Lola", 40)
  expect tab.texts(css(".report li")) == ["Esme on Lola. At the head, 30.9 cm meets 28.8 cm."]
  expect tab.count(css(".fault-ring.is-width")) == 1
  tab.click("Match the widths")
  expect tab.is_visible(finished)
}

test "the first centimeter of a mouth is enough too" {
  tab = open_tab("/#make")
  put(tab, "Lola", 36)
  tab.click("Match the widths")
  expect tab.is_visible(finished)
}

test "the eyes are missing until their first centimeter is above the cut, but the head counts" {
  tab = open_tab("/#make")
  put(tab, "Esme", 23)
  expect tab.texts(css(".report li")) == [no_eyes]
  expect tab.texts(css(".boards figcaption b")) == ["12 heads", "13 heads"]
  put(tab, "Esme", 24)
  expect tab.is_visible(finished)
}

test "a pupil can't hand on the whole of their eyes" {
  tab = open_tab("/#make")
  put(tab, "Esme", 28)
  expect tab.texts(css(".report li"))
    == ["Ivo on Esme. This child is missing the eyes. Raise Ivo, or lower Esme."]
  put(tab, "Esme", 27)
  expect tab.is_visible(finished)
}

test "a design that was saved with a child who has no eyes opens unchanged, as a draft" {
  saved = saved_with_no_eyes.replace("\n", "")
  tab = open_tab("/#make")
  store_text(tab, saved, area: :local)
  tab.reload()
  expect tab.is_visible("Not finished: 12 of 13 joins fit.")
  expect tab.texts(css(".report li")) == [no_eyes]
  expect tab.texts(css(".boards figcaption b")) == ["12 heads", "13 heads"]

  // Undoing a change makes the page write out all that it had opened.
  put(tab, "Esme", 24)
  expect saved_text(tab) is some(changed) and changed != saved
  tab.click("Undo")
  expect saved_text(tab) == saved

  // What the earlier version saved doesn't come back over a later change.
  tab.click("Redo")
  tab.reload()
  expect tab.is_visible(finished) and tab.value("Above the cut") == "240"
}

test "all thirteen bad joins show whole, in a wide window and on a phone" {
  tab = open_tab("/#make")
  tab.resize(each(1400, 900, 390), 800)
  tab.click("Start from a row")
  expect tab.count(css(".report li")) == 13
  last_row = tab.bounding_box(css(".report li:last-child"))
  for holder in [".report ul", ".report", ".workshop"] {
    box = tab.bounding_box(css(holder))
    expect last_row.y + last_row.height <= box.y + box.height
    expect not tab.overflows_horizontally(css(holder))
  }
}
