// Who gets the keys and the sliders.
import test_tabs { BrowserTab, css, open_tab }
import ../rules/design { column_of }
import ./gestures { Grip, Pointer, centimeter, drag, grips_of_a_pupil, open_on_a_phone, take_hold }
import ./maker {
  both_tops_of, height_of, heights, layout, name_tags, picked, sample_heights, sample_names, top_of,
  walk_to,
}
import ./saves { store_text }

with test_tabs

test "Tab leads from Cleo to Cleo's tools" {
  tab = open_tab("/#make")
  tab.focus("Cleo")
  walk_to(tab, "Fit the joins", "tab")
  expect picked(tab) == "Cleo"
}

test "with only a keyboard, any pupil can be picked, widened, named and come back to" {
  set_time_limit(120s)
  id = each(0..12)
  pupil = css("#pupil-{id}")
  tab = open_tab("/#make")
  walk_to(tab, "The short cut", "tab")
  tab.press("tab")
  for _ in 0..12 { tab.press("left") }
  walk_to(tab, pupil, "right")
  expect tab.is_disabled("Undo")

  head = css(".board-printed .piece-base [data-column='{column_of(id)}'] [data-part='head']")
  before = tab.attribute(head, "points")
  walk_to(tab, "Width of head", "tab")
  tab.type("Width of head", "400")
  expect tab.attribute(head, "points") != before

  walk_to(tab, "Fit the joins", "shift+tab")
  tab.press("right")
  walk_to(tab, "Name", "tab")
  tab.type("Name", "Zed")
  walk_to(tab, pupil, "shift+tab")
  expect tab.texts(pupil) == ["Zed"] and picked(tab) == "Zed"
}

test "the arrow keys move Cleo once she's been clicked in the swapped picture" {
  tab = open_tab("/#make")
  tab.click(css("[data-lower='2']"))
  tab.press("down")
  expect both_tops_of(tab, "Cleo") == [1010.0, 1010.0]
}

// Each turn raises a pupil 4 cm, so Kit has no lower half left after his second.
test "the arrow keys carry on from a drag, whichever part of a pupil was dragged" {
  set_time_limit(120s)
  tab = open_tab("/#make")
  for grip in grips_of_a_pupil {
    for id, pupil in sample_names {
      top = top_of(tab, pupil)
      drag(tab, grip.target_for(id), down: -5.0 * centimeter(tab))
      tab.press("down")
      expect both_tops_of(tab, pupil) == [top - 40.0, top - 40.0]
    }
  }
}

// A browser gives the focus again to whatever had it.
fn go_to_another_tab_and_back(tab: BrowserTab) {
  tab.hide()
  tab.show()
  if tab.count(css(":focus")) > 0 { tab.fire_event(css(":focus"), "focus") }
}

test "after a tap on Ada and a finger's drag of Cleo, Cleo stays picked and gets the arrow keys" {
  (pixels, dragged_to) = each((10.0, 80), (20.0, 101))
  tab = open_on_a_phone()
  tab.tap("Ada")
  drag(tab, "Cleo", down: -pixels, using: :finger)
  go_to_another_tab_and_back(tab)
  expect picked(tab) == "Cleo"
  tab.press("up")
  expect heights(tab)[..3] == [94, 5, dragged_to + 1]
  tab.press("right")
  expect picked(tab) == "Dev"
}

test "a letter that's typed during a finger's drag doesn't go in the name, or keep the move" {
  tab = open_on_a_phone()
  tab.tap("Name and dress")
  tab.tap("Name")
  finger = take_hold(tab, "Esme", using: :finger)
  finger.move(down: -25.0)
  expect height_of(tab, "Esme") > 70
  for key in ["e", "escape"] { tab.press(key) }
  finger.let_go()
  expect heights(tab) == sample_heights and picked(tab) == "Esme" and tab.is_disabled("Undo")
}

// What comes of two keys: one in the middle of a drag, and one after it.
fn drag_and_press(
  tab: BrowserTab,
  grip: Grip,
  pixels: F64,
  keys: (Text, Text),
  pointer: Pointer,
) -> (List<F64>, List<Text>, Text, Text) {
  hand = take_hold(tab, grip.target(), using: pointer)
  hand.move_diagonally(pixels)
  tab.press(keys.0)
  hand.let_go()
  tab.press(keys.1)
  (layout(tab), name_tags(tab), picked(tab), tab.name_of(css(":focus")))
}

// Chromium takes a drag of 10 pixels each way for a tap too, and one of 30 for a drag alone.
test "from the start of a finger's drag, keys act as with the mouse, whatever was tapped before" {
  set_time_limit(120s)
  grip = each(Grip.all)
  tab = open_on_a_phone()
  for (tapped, pixels, during, after) in [
    ("Ada", 30.0, "e", "up"),
    ("Ada", 10.0, "e", "right"),
    ("Name", 30.0, "backspace", "ctrl+z"),
    ("Name", 10.0, "down", "e"),
    ("The long cut", 30.0, "left", "down"),
    ("Name and dress", 30.0, "escape", "right"),
  ] {
    [by_mouse, by_finger] = [Pointer.mouse, :finger].map(pointer => {
      store_text(tab, none)
      tab.reload()
      for control in ["Name and dress", tapped] { tab.tap(control) }
      tab.scroll_by(css("body"), 0.0, -2000.0)
      drag_and_press(tab, grip, pixels, (during, after), pointer)
    }) else panic("there are two")

    expect by_finger == by_mouse
  }
}

type Picking = tap | drag | drag_a_half | pinch | arrow | bad_join | trade | trade_with_no_focus

fn pick_someone_else(tab: BrowserTab, way: Picking) {
  match way {
    :tap => tab.tap("Finn")
    :drag => drag(tab, "Finn", down: 30.0, using: :finger)
    :drag_a_half => drag(tab, css("[data-upper='5']"), down: 30.0, using: :finger)
    :pinch => {
      first = take_hold(tab, "Finn", using: :finger)
      second = take_hold(tab, "Kit", using: :second_finger)
      for finger in [first, second] { finger.let_go() }
    }
    :arrow => tab.press("right")
    :bad_join => tab.tap(css(".report li:last-child button"))
    :trade => tab.tap("Trade")
    // Some browsers, and some aids such as voice control, press a button and leave the focus.
    :trade_with_no_focus => tab.fire_event("Trade", "click")
  }
}

// The names of the pupils whom these steps move.
fn moved_by(tab: BrowserTab, steps: fn()) -> List<Text> {
  (before, names) = (heights(tab), name_tags(tab))
  steps()
  after = heights(tab)
  List.filled_by(12, id => id).filter(id => before[id] != after[id]).map(id => copy names[id])
}

test "however a pupil was picked, they stay picked, and no arrow key or slider moves another" {
  set_time_limit(120s)
  way = each(Picking.all)
  tab = open_on_a_phone()
  for control in ["Start from a row", "Name and dress"] { tab.tap(control) }
  tab.scroll_by(css("body"), 0.0, -2000.0)
  tab.tap("Cleo")
  pick_someone_else(tab, way)
  expect not tab.is_visible(css("#pupil-2.picked"))
  shown = picked(tab)
  expect tab.texts(css(".picked .name-tag")) == [shown]

  go_to_another_tab_and_back(tab)
  expect picked(tab) == shown
  expect moved_by(tab, () => tab.press("up")) == if way == :trade { [] } else { [shown] }
  tab.tap("Fit the joins")
  expect moved_by(tab, () => tab.type("Above the cut", "900")) == [shown]
}
