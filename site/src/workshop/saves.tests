// Reads and writes what the page keeps in the browser, for tests to share.
import json
import test_tabs { BrowserTab, TabStorageArea }
import ../rules/design { Design }
import ./draft { sample_design }

// This isn't taken from draft.stet, so that tests fail if the page ever looks under another key.
const storage_key = "extra-pupil"

// The sample class with Esme at 23 cm, as the page saved it before there were pins.
pub const saved_with_no_eyes: Str = embed "no_eyes.json"

// It's none until the page has saved something.
pub fn saved_text(tab: BrowserTab) -> Text? { tab.stored(:unsent, storage_key) }

pub fn saved_design(tab: BrowserTab) -> Design {
  text = saved_text(tab) else panic("nothing was saved")
  json.decode<Design>(text) catch _ { panic("what was saved can't be read") }
}

// The page hears this as another tab's save. Earlier versions of it saved in the :local area.
pub fn store_text(tab: BrowserTab, text: Str?, area: TabStorageArea = :unsent) {
  tab.store(area, storage_key, text)
}

// What the page would save for the sample with Ada moved to this top.
pub fn sample_with_ada_at(top: Int) -> Text {
  var design = sample_design
  design.move_pupil(0, top)
  json.encode(design)
}
