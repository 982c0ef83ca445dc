import json
import test_tabs { BrowserTab, css, open_tab, wait }
import ./maker { heights, name_tags, screens, top_of, unreadable }
import ./saves { saved_text, store_text }

with test_tabs

test "a whole drag is one step, and a click is none" {
  tab = open_tab("/#make")
  tab.click(css("#pupil-0"))
  expect tab.is_disabled("Undo")

  tab.point_at(css("#pupil-0"), 10.0, 10.0)
  tab.pointer_down()
  for _ in 0..3 { tab.point_at(css("#pupil-0"), 10.0, 20.0) }
  tab.pointer_up()
  dropped_at = top_of(tab, "Ada")
  expect dropped_at > 660.0

  tab.click("Undo")
  expect top_of(tab, "Ada") == 660.0 and tab.is_disabled("Undo")
  tab.press("ctrl+shift+z")
  expect top_of(tab, "Ada") == dropped_at and tab.is_disabled("Redo")
}

test "going back to the sample can be undone" {
  tab = open_tab("/#make")
  tab.press_in("Ada", "down")
  tab.click("Back to the sample")
  tab.click("Replace it")
  expect top_of(tab, "Ada") == 660.0
  tab.press("ctrl+z")
  expect top_of(tab, "Ada") == 670.0
}

fn rename_ada_to_zed() -> BrowserTab {
  tab = open_tab("/#make")
  tab.focus("Ada")
  tab.click("Name and dress")
  tab.type("Name", "Zed")
  tab
}

test "going back to the sample asks first, and only Replace it replaces the class" {
  tab = rename_ada_to_zed()
  tab.click("Back to the sample")
  expect tab.name_of(css("dialog")) == "Replace your class with the sample?"
  expect tab.is_focused("Keep mine")
  if each(true, false) { tab.press("escape") } else { tab.click("Keep mine") }
  tab.reload()
  expect name_tags(tab)[0] == "Zed"

  tab.click("Back to the sample")
  tab.click("Replace it")
  expect name_tags(tab)[0] == "Ada"
  tab.click("Undo")
  expect name_tags(tab)[0] == "Zed" and tab.is_disabled("Undo")
}

test "keeping my class leaves what can be undone and redone" {
  tab = open_tab("/#make")
  for _ in 0..2 { tab.press_in("Ada", "down") }
  tab.click("Undo")
  tab.click("Back to the sample")
  tab.press("ctrl+z")
  tab.press(each("escape", "enter"))
  expect tab.count(css("dialog")) == 0 and top_of(tab, "Ada") == 670.0
  tab.click("Redo")
  expect top_of(tab, "Ada") == 680.0
  for _ in 0..2 { tab.click("Undo") }
  expect top_of(tab, "Ada") == 660.0 and tab.is_disabled("Undo")
}

test "no one press of any button in the workshop loses the maker's class" {
  set_time_limit(120s)
  tab = rename_ada_to_zed()
  tab.press_in("Ben", "up")
  text = saved_text(tab) else panic("nothing was saved")
  buttons = tab.texts(css(".workshop button:enabled")).filter(label => label != "Undo")
  expect buttons.has("Back to the sample") and buttons.has("Solve it for me")
  expect buttons.has("Trade")
  for label in buttons {
    tab.focus("Ben")
    tab.click("Name and dress")
    tab.click(css(".workshop button", text: label))
    tab.reload()
    expect name_tags(tab)[..2] == if label == "Trade" { ["Ben", "Zed"] } else { ["Zed", "Ben"] }
    store_text(tab, text)
  }
}

test "a design outlasts a reload, unless what's saved is impossible" {
  tab = open_tab("/#make")
  tab.press_in("Ada", "down")
  tab.reload()
  expect top_of(tab, "Ada") == 670.0

  text = saved_text(tab) else panic("nothing was saved")
  store_text(tab, text.replace(`"split":5`, `"split":13`))
  tab.reload()
  expect top_of(tab, "Ada") == 660.0
}

test "Undo can't erase what another tab has done" {
  (first, second) = (open_tab("/#make"), open_tab("/#make"))
  first.press_in("Ada", "down")
  wait(1s)
  second.press_in("Ada", "down")
  wait(1s)
  expect top_of(first, "Ada") == 680.0 and first.is_disabled("Undo")
}

test "the workshop still works when nothing can be saved" {
  tab = open_tab("/#make")
  tab.set_storage_full(true)
  tab.press_in("Ada", "down")
  tab.press("down")
  expect top_of(tab, "Ada") == 680.0
}

const unsaved = "Your changes couldn't be saved on this device."

test "every screen says that a change wasn't saved, with no Dismiss, until a save works" {
  set_time_limit(120s)
  tab = open_tab("/#make")
  tab.set_storage_full(true)
  for pupil in ["Ada", "Cleo"] {
    tab.press_in(pupil, "up")
    for screen in screens {
      tab.click(screen)
      expect tab.is_visible(unsaved) and not tab.is_visible("Dismiss")
    }
  }

  tab.set_storage_full(false)
  tab.press_in("Ada", "up")
  expect not tab.is_visible(unsaved)
  tab.reload()
  expect heights(tab)[..3] == [96, 5, 61]
}

type Event =
  | raise_ada
  | rename_ada
  | line_up
  | undo
  | redo
  | fill_storage
  | free_storage
  | leave_for_a_while
  | save_elsewhere

type Events = List<Event> where it.size <= 10

// Ada's name and top in the design that a reload would open.
fn saved_ada(tab: BrowserTab) -> (Text, F64) {
  design = saved_text(tab).map(text => json.decode<Design>(text)) else sample_design
  (design.pupils[0].name, F64(design.pupils[0].top))
}

test "whatever happens, the page says so if a reload would lose a change, and not once it's saved" (
  starts_full: Bool,
  events: Events,
) {
  set_time_limit(120s)
  tab = open_tab("/#make")
  tab.focus("Ada")
  tab.click("Name and dress")
  tab.set_storage_full(starts_full)
  var is_full = starts_full, has_failed = false
  for index, event in events {
    before = (name_tags(tab)[0], top_of(tab, "Ada"))
    match event {
      :raise_ada => tab.press_in(css("#pupil-0"), "up")
      :rename_ada => tab.type("Name", "{index}")
      :line_up => tab.click("Start from a row")
      :undo => if tab.is_enabled("Undo") { tab.click("Undo") }
      :redo => if tab.is_enabled("Redo") { tab.click("Redo") }
      :fill_storage | :free_storage => {
        is_full = event == :fill_storage
        tab.set_storage_full(is_full)
      }
      :leave_for_a_while => {
        tab.hide()
        wait(1m)
        tab.show()
      }
      :save_elsewhere => if not is_full { store_text(tab, Save.good.stored(1000 + 10 * index)) }
    }

    shown = (name_tags(tab)[0], top_of(tab, "Ada"))
    if shown != before { has_failed = is_full }
    if shown != saved_ada(tab) { expect tab.is_visible(unsaved) }
    if not has_failed { expect not tab.is_visible(unsaved) }
    expect not tab.is_visible("Dismiss")
  }
}

test "the words about a failed save cover nothing, on any screen" {
  set_time_limit(120s)
  (width, height) = each((390, 664), (1280, 800))
  tab = open_tab("/#make")
  tab.resize(width, height)
  tab.set_storage_full(true)
  tab.press_in("Ada", "up")
  for screen in screens {
    tab.click(screen)
    words = tab.bounding_box(css("[role='alert']", showing: unsaved))
    others = tab.bounding_boxes(css(".masthead, .mat, .card, .alert.warning, button, a"))
    expect not others.any(box => box.overlaps(words))
  }
}

type Save = absent | good | impossible | cut_short | empty

// What's in storage for the sample with Ada moved to this top.
fn Save.stored(self, top: Int) -> Text? {
  var design = sample_design
  design.move_pupil(0, top)
  text = json.encode(design)
  match self {
    :absent => none
    :good => text
    :impossible => text.replace(`"split":5`, `"split":13`)
    :cut_short => text[..700]
    :empty => ""
  }
}

test "every screen says that a design couldn't be read, until the maker changes the design" {
  set_time_limit(120s)
  tab = open_tab("/#make")
  store_text(tab, each(Save.impossible, Save.cut_short).stored(680))
  for screen in screens {
    tab.reload()
    tab.click(screen)
    expect tab.is_visible(unreadable)
  }

  // Neither of these changes the design.
  tab.focus("Ben")
  tab.click("Use the suggested height")
  expect tab.is_visible(unreadable)

  tab.press_in("Ada", "down")
  expect not tab.is_visible(unreadable)
  tab.reload()
  expect not tab.is_visible(unreadable) and top_of(tab, "Ada") == 670.0
}

// The design that opens, by Ada's top, and whether it stands in for one that couldn't be read.
table what_opens(latest: Save, earlier: Save) -> (F64, Bool) {
  :good   | _       => (680.0, false)
  :absent | :good   => (690.0, false)
  :absent | :absent => (660.0, false)
  _       | :good   => (690.0, true)
  _       | _       => (660.0, true)
}

test "whatever this version and an earlier one saved, a design is never passed over in silence" {
  set_time_limit(120s)
  latest = each(Save.all)
  tab = open_tab("/#make")
  for earlier in Save.all {
    store_text(tab, latest.stored(680))
    store_text(tab, earlier.stored(690), area: :local)
    tab.reload()
    expect (top_of(tab, "Ada"), tab.is_visible(unreadable)) == what_opens(latest, earlier)
    tab.press_in("Ada", "up")
    expect not tab.is_visible(unreadable)
  }
}

test "the notice goes at the first change even when nothing can be saved" {
  tab = open_tab("/#make")
  store_text(tab, Save.cut_short.stored(680), area: each(:unsent, :local))
  tab.reload()
  tab.set_storage_full(true)
  expect tab.is_visible(unreadable)
  tab.press_in("Ada", "down")
  expect top_of(tab, "Ada") == 670.0 and not tab.is_visible(unreadable)
}

test "an open tab keeps its design when the saved one is spoiled, so the notice waits for a reload" {
  tab = open_tab("/#make")
  tab.press_in("Ada", "down")
  store_text(tab, Save.impossible.stored(680))
  expect top_of(tab, "Ada") == 670.0 and not tab.is_visible(unreadable)
  tab.reload()
  expect top_of(tab, "Ada") == 660.0 and tab.is_visible(unreadable)
}
