// What the page does when the browser won't save.
import json
import random
import test_tabs { BrowserTab, css, open_tab, wait }
import ../rules/design { Design }
import ./draft { sample_design }
import ./maker { heights, name_tags, screens, top_of }
import ./saves { sample_with_ada_at, saved_text, store_text }

with test_tabs

const unsaved = "Your changes couldn't be saved on this device."

test "the workshop still works when nothing can be saved" {
  tab = open_tab("/#make")
  tab.set_storage_full(true)
  tab.press_in("Ada", "down")
  tab.press("down")
  expect top_of(tab, "Ada") == 680.0
}

test "every screen says that a change wasn't saved, with no Dismiss, until a save works" {
  set_time_limit(120s)
  tab = open_tab("/#make")
  tab.set_storage_full(true)
  for pupil in ["Ada", "Cleo"] {
    tab.press_in(pupil, "up")
    for screen in screens {
      tab.click(screen)
      expect tab.is_visible(unsaved) and not tab.is_visible("Dismiss")
    }
  }

  tab.set_storage_full(false)
  tab.press_in("Ada", "up")
  expect not tab.is_visible(unsaved)
  tab.reload()
  expect heights(tab)[..3] == [96, 5, 61]
}

type Event =
  | raise_ada
  | rename_ada
  | line_up
  | undo
  | redo
  | fill_storage
  | free_storage
  | leave_for_a_while
  | save_elsewhere

// Thirty events. Every kind comes first for some seed, and the rest are drawn at random.
fn events_for(seed: Int) -> List<Event> {
  var dice = random.new(u64(seed)), events: List<Event> = [Event.all[seed % Event.all.size]]
  while events.size < 30 { events.push(Event.all[dice.below(Event.all.size)]) }
  events
}

fn shown_ada(tab: BrowserTab) -> (Text, F64) { (name_tags(tab)[0], top_of(tab, "Ada")) }

// Ada's name and top in the design that a reload would open.
fn saved_ada(tab: BrowserTab) -> (Text, F64) {
  design = saved_text(tab).map(text => json.decode<Design>(text)) else sample_design
  (design.pupils[0].name, F64(design.pupils[0].top))
}

// Opening a tab costs as much as ten events, so this makes a few long runs. With parameters, it
// would make 200 short ones.
test "whatever happens, the page says so if a reload would lose a change, and not once it's saved" {
  set_time_limit(120s)
  seed = each(0..36)
  starts_full = seed >= 18
  tab = open_tab("/#make")
  tab.focus("Ada")
  tab.click("Name and dress")
  tab.set_storage_full(starts_full)
  var is_full = starts_full, has_failed = false, shown = shown_ada(tab)
  for index, event in events_for(seed) {
    before = copy shown
    match event {
      :raise_ada => tab.press_in(css("#pupil-0"), "up")
      :rename_ada => tab.type("Name", "{index}")
      :line_up => tab.click("Start from a row")
      :undo => if tab.is_enabled("Undo") { tab.click("Undo") }
      :redo => if tab.is_enabled("Redo") { tab.click("Redo") }
      :fill_storage | :free_storage => {
        is_full = event == :fill_storage
        tab.set_storage_full(is_full)
      }
      :leave_for_a_while => {
        tab.hide()
        wait(1m)
        tab.show()
      }
      :save_elsewhere => if not is_full { store_text(tab, sample_with_ada_at(1000 + 10 * index)) }
    }

    shown = shown_ada(tab)
    if shown != before { has_failed = is_full }
    if shown != saved_ada(tab) { expect tab.has_text(css("body"), unsaved) }
    if not has_failed { expect not tab.has_text(css("body"), unsaved) }
    expect not tab.has_text(css("body"), "Dismiss")
  }
}

test "the words about a failed save cover nothing, on any screen" {
  set_time_limit(120s)
  (width, height) = each((390, 664), (1280, 800))
  tab = open_tab("/#make")
  tab.resize(width, height)
  tab.set_storage_full(true)
  tab.press_in("Ada", "up")
  for screen in screens {
    tab.click(screen)
    words = tab.bounding_box(css("[role='alert']", showing: unsaved))
    others = tab.bounding_boxes(css(".masthead, .mat, .card, .alert.warning, button, a"))
    expect not others.any(box => box.overlaps(words))
  }
}
