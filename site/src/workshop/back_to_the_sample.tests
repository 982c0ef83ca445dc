// The question before the sample replaces the maker's class.
import test_tabs { BrowserTab, css, open_tab }
import ./maker { name_tags, top_of }
import ./saves { saved_text, store_text }

with test_tabs

test "going back to the sample can be undone" {
  tab = open_tab("/#make")
  tab.press_in("Ada", "down")
  tab.click("Back to the sample")
  tab.click("Replace it")
  expect top_of(tab, "Ada") == 660.0
  tab.press("ctrl+z")
  expect top_of(tab, "Ada") == 670.0
}

fn rename_ada_to_zed() -> BrowserTab {
  tab = open_tab("/#make")
  tab.focus("Ada")
  tab.click("Name and dress")
  tab.type("Name", "Zed")
  tab
}

test "going back to the sample asks first, and only Replace it replaces the class" {
  tab = rename_ada_to_zed()
  tab.click("Back to the sample")
  expect tab.name_of(css("dialog")) == "Replace your class with the sample?"
  expect tab.is_focused("Keep mine")
  if each(true, false) { tab.press("escape") } else { tab.click("Keep mine") }
  tab.reload()
  expect name_tags(tab)[0] == "Zed"

  tab.click("Back to the sample")
  tab.click("Replace it")
  expect name_tags(tab)[0] == "Ada"
  tab.click("Undo")
  expect name_tags(tab)[0] == "Zed" and tab.is_disabled("Undo")
}

test "keeping my class leaves what can be undone and redone" {
  tab = open_tab("/#make")
  for _ in 0..2 { tab.press_in("Ada", "down") }
  tab.click("Undo")
  tab.click("Back to the sample")
  tab.press("ctrl+z")
  tab.press(each("escape", "enter"))
  expect tab.count(css("dialog")) == 0 and top_of(tab, "Ada") == 670.0
  tab.click("Redo")
  expect top_of(tab, "Ada") == 680.0
  for _ in 0..2 { tab.click("Undo") }
  expect top_of(tab, "Ada") == 660.0 and tab.is_disabled("Undo")
}

test "no one press of any button in the workshop loses the maker's class" {
  set_time_limit(120s)
  tab = rename_ada_to_zed()
  tab.press_in("Ben", "up")
  text = saved_text(tab) else panic("nothing was saved")
  buttons = tab.texts(css(".workshop button:enabled")).filter(label => label != "Undo")
  expect buttons.has("Back to the sample") and buttons.has("Solve it for me")
  expect buttons.has("Trade")
  for label in buttons {
    tab.focus("Ben")
    tab.click("Name and dress")
    tab.click(css(".workshop button", text: label))
    tab.reload()
    expect name_tags(tab)[..2] == if label == "Trade" { ["Ben", "Zed"] } else { ["Zed", "Ben"] }
    store_text(tab, text)
  }
}
