// What a maker does and sees in the workshop, for tests to share.
import test_tabs { BrowserTab, css }
import ../reading { drawn_top, numbers }
import ../rules/design { column_of }

pub const sample_names: List<Text> = [
  "Ada", "Ben", "Cleo", "Dev", "Esme", "Finn", "Gus", "Hana", "Ivo", "Juno", "Kit", "Lola",
]

pub const sample_heights: List<Int> = [94, 5, 60, 114, 26, 84, 48, 104, 14, 72, 124, 38]

// The workshop comes last, so that a test which visits them all ends up back there.
pub const screens: List<Text> = ["The trick", "How it works", "Print", "Make your own"]

pub const finished = "Finished! Every join fits."
pub const color_warning = "A color changes at the cut, which may give the trick away."
pub const hat_warning = "A bobble hat turns into hair at the cut. Another hairdo would hide that."
pub const unreadable = "Your saved design couldn't be read, so another is shown."

pub fn glasses_warning(name: Str) -> Text {
  "The cut goes through {name}'s glasses. Another face would hide that."
}

// The number of one of the sample's pupils. It doesn't follow a new name or a trade.
pub fn id_of(pupil: Str) -> Int {
  sample_names.find_where(name => name == pupil) else panic("the sample has no such pupil")
}

pub fn nudge(tab: BrowserTab, handle: Str, key: Str, times: Int = 1) {
  for _ in 0..times { tab.press_in(handle, key) }
}

// Presses a key until the focus gets to a control.
pub fn walk_to(tab: BrowserTab, control: Str, key: Str) {
  for _ in 0..40 {
    if tab.is_focused(control) { return }
    tab.press(key)
  }

  expect tab.is_focused(control)
}

// Leaves this many centimeters of a pupil above the cut.
pub fn put(tab: BrowserTab, pupil: Str, centimeters: Int) {
  tab.focus(pupil)
  tab.type("Above the cut", "{10 * centimeters}")
  tab.focus(pupil)
}

pub fn picked(tab: BrowserTab) -> Text { tab.texts(css(".inspector h2")).join("") }

pub fn pin(tab: BrowserTab, pupil: Str) { set_pin(tab, pupil, true) }
pub fn unpin(tab: BrowserTab, pupil: Str) { set_pin(tab, pupil, false) }

pub fn put_and_pin(tab: BrowserTab, pupil: Str, centimeters: Int) {
  put(tab, pupil, centimeters)
  pin(tab, pupil)
}

fn set_pin(tab: BrowserTab, pupil: Str, is_pinned: Bool) {
  tab.focus(pupil)
  expect tab.is_checked("Pin this height") != is_pinned
  tab.click("Pin this height")
  expect tab.is_checked("Pin this height") == is_pinned
}

// How many centimeters of a pupil are above the cut.
pub fn height_of(tab: BrowserTab, pupil: Str) -> Int {
  millimeters =
    numbers(tab, "#pupil-{id_of(pupil)}", "aria-valuenow")[0].to_int() else panic("not a number")
  expect millimeters % 10 == 0
  millimeters / 10
}

// Everyone's height, in printed order.
pub fn heights(tab: BrowserTab) -> List<Int> { sample_names.map(pupil => height_of(tab, pupil)) }

// How many millimeters down the printed picture a pupil is drawn.
pub fn top_of(tab: BrowserTab, pupil: Str) -> F64 {
  drawn_top(tab, ".board-printed", column_of(id_of(pupil)))
}

// The same in both pictures, printed and then swapped.
pub fn both_tops_of(tab: BrowserTab, pupil: Str) -> List<F64> {
  [top_of(tab, pupil), drawn_top(tab, ".board-swapped", column_of(id_of(pupil)))]
}

pub fn name_tags(tab: BrowserTab) -> List<Text> { tab.texts(css(".name-tag")) }
pub fn warnings(tab: BrowserTab) -> List<Text> { tab.texts(css(".report .warning")) }
pub fn listed_moves(tab: BrowserTab) -> List<Text> { tab.texts(css(".moves")) }

// What's said of a pupil's band, once they're picked.
pub fn band_of(tab: BrowserTab, pupil: Str) -> Text {
  tab.focus(pupil)
  tab.texts(css(".band-words")).join("")
}

// Whose pins show in the printed picture.
pub fn pinned(tab: BrowserTab) -> List<Text> { tab.texts(css(".board-printed .pin + .name-tag")) }

// Where every pupil and both cuts are.
pub fn layout(tab: BrowserTab) -> List<F64> {
  List.filled_by(12, id => numbers(tab, "#pupil-{id}", "aria-valuenow")[0])
    + numbers(tab, ".board-printed .piece-left svg", "viewBox")
}
