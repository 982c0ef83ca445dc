// Where the workshop's panels go.
import test_tabs { css, open_tab }
import ./maker { walk_to }

with test_tabs

test "where the panels are stacked, the pupil's is straight under the pictures, and Tab gets there first" {
  tab = open_tab("/#make")
  tab.resize(each(390, 900, 960), 800)
  tab.click("Start from a row")
  [pictures, pupil, joins] = [".boards", ".inspector", ".report"].map(
    panel => tab.bounding_box(css(panel))
  ) else panic("there are three")
  expect 0.0 < pupil.y - (pictures.y + pictures.height) < 20.0
  expect 0.0 < joins.y - (pupil.y + pupil.height) < 20.0

  tab.press_in("Esme", "tab")
  expect tab.is_focused("Fit the joins")
  walk_to(tab, "Use the suggested height", "tab")
  tab.press("tab")
  expect tab.is_focused("Finish from here")
}

test "where they're side by side, the bad joins are on the left, and Tab gets there first" {
  tab = open_tab("/#make")
  tab.resize(each(961, 1400), 800)
  tab.click("Start from a row")
  (joins, pupil) = (tab.bounding_box(css(".report")), tab.bounding_box(css(".inspector")))
  expect joins.y == pupil.y and joins.x + joins.width < pupil.x

  tab.press_in("Esme", "tab")
  expect tab.is_focused("Finish from here")
}
