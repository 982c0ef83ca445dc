import test_tabs { BrowserTab, css, open_tab }
import ../reading { numbers }

with test_tabs

// How many millimeters of Ada are above the cut.
fn ada(tab: BrowserTab) -> F64 { numbers(tab, "#pupil-0", "aria-valuenow")[0] }

// Puts the pointer this far along a slider.
fn point_along(tab: BrowserTab, slider: Str, fraction: F64) {
  track = tab.bounding_box(slider)
  tab.point_at(slider, fraction * track.width, track.height / 2.0)
}

test "Escape or Ctrl+Z puts back a slide, and not the step before it" {
  tab = open_tab("/#make")
  tab.press_in("Ada", "down")
  point_along(tab, "Above the cut", 0.7)
  tab.pointer_down()
  point_along(tab, "Above the cut", 0.3)
  expect 300.0 < ada(tab) < 450.0
  tab.press(each("escape", "ctrl+z"))
  point_along(tab, "Above the cut", 0.1)
  tab.pointer_up()
  expect ada(tab) == 930.0
  if each(true, false) {
    tab.reload()
    expect ada(tab) == 930.0
  } else {
    tab.click("Undo")
    expect ada(tab) == 940.0 and tab.is_disabled("Undo")
  }
}

test "Ctrl+Z puts back a drag, and not the step before it" {
  tab = open_tab("/#make")
  tab.press_in("Ada", "down")
  tab.point_at("Ada", 10.0, 10.0)
  tab.pointer_down()
  tab.point_at("Ada", 10.0, 50.0)
  tab.press("ctrl+z")
  tab.pointer_up()
  expect ada(tab) == 930.0
}
