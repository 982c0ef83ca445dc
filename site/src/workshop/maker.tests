// What a maker does and sees in the workshop, for tests to share.
import test_tabs { BrowserTab, css, open_blank_tab }
import ../reading { numbers }

pub const sample_heights: List<Int> = [94, 5, 60, 114, 26, 84, 48, 104, 14, 72, 124, 38]

pub fn nudge(tab: BrowserTab, handle: Str, key: Str, times: Int = 1) {
  for _ in 0..times { tab.press_in(handle, key) }
}

// Presses a key until the focus gets to a control.
pub fn walk_to(tab: BrowserTab, control: Str, key: Str) {
  for _ in 0..40 {
    if tab.is_focused(control) { return }
    tab.press(key)
  }

  expect tab.is_focused(control)
}

// Leaves this many centimeters of a pupil above the cut.
pub fn put(tab: BrowserTab, pupil: Str, centimeters: Int) {
  tab.focus(pupil)
  tab.type("Above the cut", "{10 * centimeters}")
  tab.focus(pupil)
}

// Moves the pointer to this many pixels right of a point of the window, and as many down.
pub fn point_past(tab: BrowserTab, point: (F64, F64), pixels: F64) {
  body = tab.bounding_box(css("body"))
  tab.point_at(css("body"), point.0 - body.x + pixels, point.1 - body.y + pixels)
}

pub fn middle_of(tab: BrowserTab, control: Str) -> (F64, F64) {
  box = tab.bounding_box(control)
  (box.x + box.width / 2.0, box.y + box.height / 2.0)
}

// Presses the middle of a control, and gives that point of the window.
pub fn take_hold(tab: BrowserTab, control: Str) -> (F64, F64) {
  middle = middle_of(tab, control)
  point_past(tab, middle, 0.0)
  tab.pointer_down()
  middle
}

// A pixel of its pictures is about 2 cm.
pub fn open_on_a_phone() -> BrowserTab {
  tab = open_blank_tab()
  tab.add_touch_screen()
  tab.resize(390, 844)
  tab.visit("/#make")
  tab
}

// Puts a finger on the middle of a control, and gives that point of the window.
pub fn touch(tab: BrowserTab, control: Str, finger: Int = 1) -> (F64, F64) {
  (middle, body) = (middle_of(tab, control), tab.bounding_box(css("body")))
  tab.finger_down(css("body"), middle.0 - body.x, middle.1 - body.y, finger: finger)
  middle
}

// Slides a finger to this many pixels from a point of the window.
pub fn slide(
  tab: BrowserTab,
  from: (F64, F64),
  right: F64 = 0.0,
  down: F64 = 0.0,
  finger: Int = 1,
) {
  body = tab.bounding_box(css("body"))
  tab.finger_move(css("body"), from.0 - body.x + right, from.1 - body.y + down, finger: finger)
}

pub fn picked(tab: BrowserTab) -> Text { tab.texts(css(".inspector h2")).join("") }

pub fn pin(tab: BrowserTab, pupil: Str) { set_pin(tab, pupil, true) }
pub fn unpin(tab: BrowserTab, pupil: Str) { set_pin(tab, pupil, false) }

fn set_pin(tab: BrowserTab, pupil: Str, is_pinned: Bool) {
  tab.focus(pupil)
  expect tab.is_checked("Pin this height") != is_pinned
  tab.click("Pin this height")
  expect tab.is_checked("Pin this height") == is_pinned
}

// How many centimeters of each pupil are above the cut, in printed order.
pub fn heights(tab: BrowserTab) -> List<Int> {
  List.filled_by(12, id => {
    millimeters =
      numbers(tab, "#pupil-{id}", "aria-valuenow")[0].to_int() else panic("not a number")
    expect millimeters % 10 == 0
    millimeters / 10
  })
}

// What's said of a pupil's band, once they're picked.
pub fn band_of(tab: BrowserTab, pupil: Str) -> Text {
  tab.focus(pupil)
  tab.texts(css(".band-words")).join("")
}

// Whose pins show in the printed picture.
pub fn pinned(tab: BrowserTab) -> List<Text> { tab.texts(css(".board-printed .pin + .name-tag")) }

// One of each kind of thing that can be dragged.
pub type Grip = whole_cleo | upper_hana | lower_ivo | long_cut | short_cut

pub fn Grip.target(self) -> Text {
  match self {
    :whole_cleo => "Cleo"
    :upper_hana => css("[data-upper='7']")
    :lower_ivo => css("[data-lower='8']")
    :long_cut => "The long cut"
    :short_cut => "The short cut"
  }
}

// Where every pupil and both cuts are.
pub fn layout(tab: BrowserTab) -> List<F64> {
  List.filled_by(12, id => numbers(tab, "#pupil-{id}", "aria-valuenow")[0])
    + numbers(tab, ".board-printed .piece-left svg", "viewBox")
}
