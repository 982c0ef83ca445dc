// Pins, the moves that they stop, and what's said when they can't work.
import test_tabs { BrowserTab, css, open_tab, wait }
import ./gestures { grips_of_a_pupil, take_hold }
import ./maker {
  finished, height_of, heights, id_of, listed_moves, name_tags, nudge, picked, pin, pinned, put,
  put_and_pin, sample_heights, top_of, unpin,
}
import ./saves { saved_text, saved_with_no_eyes, store_text }

with test_tabs

test "a pin shows in both pictures, is one step to undo, and is saved" {
  tab = open_tab("/#make")
  expect tab.count(css(".pin")) == 0
  pin(tab, "Cleo")
  expect pinned(tab) == ["Cleo"] and tab.count(css(".board-swapped .pin")) == 2
  expect tab.is_visible(css("[data-upper='2'] .pin"))
    and tab.is_visible(css("[data-lower='2'] .pin"))
  tab.press("ctrl+z")
  expect pinned(tab) == [] and not tab.is_checked("Pin this height") and tab.is_disabled("Undo")
  tab.click("Redo")
  tab.reload()
  expect pinned(tab) == ["Cleo"]

  unpin(tab, "Cleo")
  tab.click("Undo")
  expect pinned(tab) == ["Cleo"] and tab.is_disabled("Undo")
  tab.click("Redo")
  tab.reload()
  expect pinned(tab) == []
}

test "a pupil who is clear of the cut has one pin in the swapped picture" {
  tab = open_tab("/#make")
  nudge(tab, "Kit", "shift+up", times: 2)
  pin(tab, "Kit")
  expect tab.count(css(".board-swapped .pin")) == 1
    and tab.is_visible(css("[data-upper='10'] .pin"))
}

test "drags, keys and the slider leave a pinned pupil where they are, and add no step" {
  tab = open_tab("/#make")
  pin(tab, "Ben")
  for control in grips_of_a_pupil.map(grip => grip.target_for(id_of("Ben"))) + ["Above the cut"] {
    take_hold(tab, control).move_diagonally(50.0)
    expect heights(tab) == sample_heights
    tab.pointer_up()
  }

  for key in ["up", "down", "shift+up"] {
    nudge(tab, "Ben", key)
    expect heights(tab) == sample_heights
  }

  expect tab.is_disabled("Above the cut") and tab.value("Above the cut") == "50"
  expect tab.is_disabled("Use the suggested height")
  tab.click("Undo")
  expect pinned(tab) == [] and tab.is_disabled("Undo")
}

test "a pinned pupil keeps their place as the cuts move, and can be widened and dressed" {
  tab = open_tab("/#make")
  pin(tab, "Ben")
  nudge(tab, "The long cut", "down", times: 4)
  nudge(tab, "The short cut", "right")
  expect top_of(tab, "Ben") == 1550.0 and tab.value("Above the cut") == "90"

  tab.type("Width of head", "400")
  tab.click("Name and dress")
  tab.type("Name", "Zed")
  tab.reload()
  tab.focus("Zed")
  expect pinned(tab) == ["Zed"] and tab.value("Width of head") == "400"
}

test "a row leaves a pinned pupil out" {
  tab = open_tab("/#make")
  pin(tab, "Kit")
  tab.click("Start from a row")
  tab.reload()
  expect pinned(tab) == ["Kit"]
  expect heights(tab) == [65, 65, 65, 65, 65, 65, 65, 65, 65, 65, 124, 65]
}

test "a row still gives a pinned pupil the usual widths" {
  tab = open_tab("/#make")
  pin(tab, "Ben")
  expect tab.value("Width of head") == "354"
  tab.click("Start from a row")
  expect heights(tab) == [65, 5, 65, 65, 65, 65, 65, 65, 65, 65, 65, 65]
  expect picked(tab) == "Ben" and tab.value("Width of head") == "330"
}

// The markup of the other three screens, and the saved picture.
fn all_but_the_workshop(tab: BrowserTab) -> List<Text> {
  var seen = List<Text>()
  for screen in ["The trick", "How it works", "Print"] {
    tab.click(screen)
    seen.push("{tab.count(css("main *"))} elements: {tab.screen()}")
  }

  tab.click("Save the picture as SVG")
  wait(1s)
  file = tab.downloads().last() else panic("nothing was saved")
  seen.push(file.text())
  tab.click("Make your own")
  seen
}

test "twelve pins show nowhere else, and go when the sample comes back" {
  set_time_limit(120s)
  tab = open_tab("/#make")
  before = all_but_the_workshop(tab)
  names = name_tags(tab)
  for name in names { pin(tab, name) }
  expect tab.is_visible(finished)
  expect all_but_the_workshop(tab) == before

  tab.click("Back to the sample")
  expect pinned(tab) == names
  tab.click("Replace it")
  expect pinned(tab) == []
  tab.click("Undo")
  expect pinned(tab) == names
}

test "a design that was saved before there were pins opens with none, and no notice" {
  tab = open_tab("/#make")
  store_text(tab, saved_with_no_eyes, area: each(:unsent, :local))
  tab.reload()
  expect height_of(tab, "Esme") == 23 and pinned(tab) == [] and tab.count(css(".alert")) == 0
}

test "no button in the workshop moves a pinned pupil, or unpins them" {
  set_time_limit(120s)
  tab = open_tab("/#make")
  put(tab, "Ada", 114)
  nudge(tab, "Ben", "up")
  for pupil in ["Ada", "Ben"] { pin(tab, pupil) }
  text = saved_text(tab) else panic("nothing was saved")
  tab.reload()
  buttons = tab.texts(css(".workshop button:enabled"))
  for label in [
    "Match the widths",
    "Finish from here",
    "Solve it for me",
    "Use the suggested height",
  ] {
    expect buttons.has(label)
  }

  for label in buttons {
    tab.click(css(".workshop button", text: label))
    tab.reload()
    expect pinned(tab) == ["Ada", "Ben"] and heights(tab)[..2] == [114, 6]
    store_text(tab, text)
  }
}

test "a pupil who is pinned in the middle of a drag stays there, even if it's called off" {
  tab = open_tab("/#make")
  hand = take_hold(tab, "Ada")
  hand.move_diagonally(20.0)
  held = heights(tab)
  expect held != sample_heights
  tab.press_in("Pin this height", "space")
  hand.move_diagonally(60.0)
  if each(true, false) { tab.press("escape") }
  hand.let_go()
  expect pinned(tab) == ["Ada"] and heights(tab) == held
}

test "a pin from another tab stops a drag in this one" {
  (first, second) = (open_tab("/#make"), open_tab("/#make"))
  hand = take_hold(first, "Ada")
  hand.move_diagonally(20.0)
  pin(second, "Ada")
  wait(1s)
  hand.move_diagonally(60.0)
  hand.let_go()
  wait(1s)
  expect pinned(first) == ["Ada"] and heights(first) == sample_heights
  expect heights(second) == sample_heights
}

const finishing_buttons: List<Text> = [
  "Finish from here",
  "Solve it for me",
  "Use the suggested height",
]

fn clash(tab: BrowserTab) -> List<Text> { tab.texts(css(".report .alert:has(+ ul)")) }

test "pins that can't work are named above the bad joins, and nothing offers to finish" {
  tab = open_tab("/#make")
  put_and_pin(tab, "Ivo", 6)
  tab.focus("Ada")
  expect clash(tab) == [] and finishing_buttons.all(button => not tab.is_disabled(button))

  put_and_pin(tab, "Lola", 52)
  tab.focus("Ada")
  expect clash(tab) == ["Ivo and Lola can't both stay pinned there."]
  expect finishing_buttons.all(button => tab.is_disabled(button))

  put_and_pin(tab, "Kit", 121)
  expect clash(tab) == ["Kit can't stay pinned there."] and pinned(tab) == ["Ivo", "Kit", "Lola"]
  for pupil in ["Kit", "Lola"] { unpin(tab, pupil) }
  expect clash(tab) == [] and finishing_buttons.all(button => not tab.is_disabled(button))
}

test "moving the long cut can spoil a pin, and mend it" {
  tab = open_tab("/#make")
  pin(tab, "Ben")
  nudge(tab, "The long cut", "down", times: 4)
  expect tab.value("Above the cut") == "90" and clash(tab) == ["Ben can't stay pinned there."]
  nudge(tab, "The long cut", "up")
  expect clash(tab) == []
  tab.click("Finish from here")
  expect listed_moves(tab)
    == ["Lowered Ada 1 cm. Lowered Esme 3 cm. Lowered Finn 2 cm. Lowered Lola 2 cm."]
}

test "a spoiled pin is named while the cut is still held" {
  tab = open_tab("/#make")
  pin(tab, "Ben")
  take_hold(tab, "The long cut").move_diagonally(8.0)
  expect clash(tab) == ["Ben can't stay pinned there."]
  tab.press("escape")
  expect tab.count(css(".report .alert")) == 0 and tab.is_visible(finished)
}
