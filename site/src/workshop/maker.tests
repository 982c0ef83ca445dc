// What a maker does and sees in the workshop, for tests to share.
import test_tabs { BrowserTab, css }
import ../reading { numbers }

pub const sample_heights: List<Int> = [94, 5, 60, 114, 26, 84, 48, 104, 14, 72, 124, 38]

pub fn nudge(tab: BrowserTab, handle: Str, key: Str, times: Int = 1) {
  for _ in 0..times { tab.press_in(handle, key) }
}

// Presses a key until the focus gets to a control.
pub fn walk_to(tab: BrowserTab, control: Str, key: Str) {
  for _ in 0..40 {
    if tab.is_focused(control) { return }
    tab.press(key)
  }

  expect tab.is_focused(control)
}

// Leaves this many centimeters of a pupil above the cut.
pub fn put(tab: BrowserTab, pupil: Str, centimeters: Int) {
  tab.focus(pupil)
  tab.type("Above the cut", "{10 * centimeters}")
  tab.focus(pupil)
}

pub fn picked(tab: BrowserTab) -> Text { tab.texts(css(".inspector h2")).join("") }

pub fn pin(tab: BrowserTab, pupil: Str) { set_pin(tab, pupil, true) }
pub fn unpin(tab: BrowserTab, pupil: Str) { set_pin(tab, pupil, false) }

fn set_pin(tab: BrowserTab, pupil: Str, is_pinned: Bool) {
  tab.focus(pupil)
  expect tab.is_checked("Pin this height") != is_pinned
  tab.click("Pin this height")
  expect tab.is_checked("Pin this height") == is_pinned
}

// How many centimeters of each pupil are above the cut, in printed order.
pub fn heights(tab: BrowserTab) -> List<Int> {
  List.filled_by(12, id => {
    millimeters =
      numbers(tab, "#pupil-{id}", "aria-valuenow")[0].to_int() else panic("not a number")
    expect millimeters % 10 == 0
    millimeters / 10
  })
}

// What's said of a pupil's band, once they're picked.
pub fn band_of(tab: BrowserTab, pupil: Str) -> Text {
  tab.focus(pupil)
  tab.texts(css(".band-words")).join("")
}

// Whose pins show in the printed picture.
pub fn pinned(tab: BrowserTab) -> List<Text> { tab.texts(css(".board-printed .pin + .name-tag")) }

// Where every pupil and both cuts are.
pub fn layout(tab: BrowserTab) -> List<F64> {
  List.filled_by(12, id => numbers(tab, "#pupil-{id}", "aria-valuenow")[0])
    + numbers(tab, ".board-printed .piece-left svg", "viewBox")
}
