// Undo, and keeping a design from one visit to the next.
import test_tabs { css, open_tab, wait }
import ./maker { top_of }
import ./saves { saved_text, store_text }

with test_tabs

test "a whole drag is one step, and a click is none" {
  tab = open_tab("/#make")
  tab.click(css("#pupil-0"))
  expect tab.is_disabled("Undo")

  tab.point_at(css("#pupil-0"), 10.0, 10.0)
  tab.pointer_down()
  for _ in 0..3 { tab.point_at(css("#pupil-0"), 10.0, 20.0) }
  tab.pointer_up()
  let_go_at = top_of(tab, "Ada")
  expect let_go_at > 660.0

  tab.click("Undo")
  expect top_of(tab, "Ada") == 660.0 and tab.is_disabled("Undo")
  tab.press("ctrl+shift+z")
  expect top_of(tab, "Ada") == let_go_at and tab.is_disabled("Redo")
}

test "a design outlasts a reload, unless what's saved is impossible" {
  tab = open_tab("/#make")
  tab.press_in("Ada", "down")
  tab.reload()
  expect top_of(tab, "Ada") == 670.0

  text = saved_text(tab) else panic("nothing was saved")
  store_text(tab, text.replace(`"split":5`, `"split":13`))
  tab.reload()
  expect top_of(tab, "Ada") == 660.0
}

test "Undo can't erase what another tab has done" {
  (first, second) = (open_tab("/#make"), open_tab("/#make"))
  first.press_in("Ada", "down")
  wait(1s)
  second.press_in("Ada", "down")
  wait(1s)
  expect top_of(first, "Ada") == 680.0 and first.is_disabled("Undo")
}
