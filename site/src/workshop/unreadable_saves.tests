// What opens, and what the page says, when a saved design can't be read.
import test_tabs { open_tab }
import ./maker { screens, top_of, unreadable }
import ./saves { sample_with_ada_at, store_text }

with test_tabs

type Save = absent | good | impossible | cut_short | empty

// What's in storage for the sample with Ada moved to this top.
fn Save.stored(self, top: Int) -> Text? {
  text = sample_with_ada_at(top)
  match self {
    :absent => none
    :good => text
    :impossible => text.replace(`"split":5`, `"split":13`)
    :cut_short => text[..700]
    :empty => ""
  }
}

test "every screen says that a design couldn't be read, until the maker changes the design" {
  set_time_limit(120s)
  tab = open_tab("/#make")
  store_text(tab, each(Save.impossible, Save.cut_short).stored(680))
  for screen in screens {
    tab.reload()
    tab.click(screen)
    expect tab.is_visible(unreadable)
  }

  // Neither of these changes the design.
  tab.focus("Ben")
  tab.click("Use the suggested height")
  expect tab.is_visible(unreadable)

  tab.press_in("Ada", "down")
  expect not tab.is_visible(unreadable)
  tab.reload()
  expect not tab.is_visible(unreadable) and top_of(tab, "Ada") == 670.0
}

// The design that opens, by Ada's top, and whether it stands in for one that couldn't be read.
table what_opens(latest: Save, earlier: Save) -> (F64, Bool) {
  :good   | _       => (680.0, false)
  :absent | :good   => (690.0, false)
  :absent | :absent => (660.0, false)
  _       | :good   => (690.0, true)
  _       | _       => (660.0, true)
}

test "whatever this version and an earlier one saved, a design is never passed over in silence" {
  set_time_limit(120s)
  latest = each(Save.all)
  tab = open_tab("/#make")
  for earlier in Save.all {
    store_text(tab, latest.stored(680))
    store_text(tab, earlier.stored(690), area: :local)
    tab.reload()
    expect (top_of(tab, "Ada"), tab.is_visible(unreadable)) == what_opens(latest, earlier)
    tab.press_in("Ada", "up")
    expect not tab.is_visible(unreadable)
  }
}

test "the notice goes at the first change even when nothing can be saved" {
  tab = open_tab("/#make")
  store_text(tab, Save.cut_short.stored(680), area: each(:unsent, :local))
  tab.reload()
  tab.set_storage_full(true)
  expect tab.is_visible(unreadable)
  tab.press_in("Ada", "down")
  expect top_of(tab, "Ada") == 670.0 and not tab.is_visible(unreadable)
}

test "an open tab keeps its design when the saved one is spoiled, so the notice waits for a reload" {
  tab = open_tab("/#make")
  tab.press_in("Ada", "down")
  store_text(tab, Save.impossible.stored(680))
  expect top_of(tab, "Ada") == 670.0 and not tab.is_visible(unreadable)
  tab.reload()
  expect top_of(tab, "Ada") == 660.0 and tab.is_visible(unreadable)
}
