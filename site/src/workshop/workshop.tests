// Finishing a design round its pins.
import json
import test_tabs { BrowserTab, css, open_tab }
import ../rules/design { Design }
import ./maker { heights, nudge, pin, pinned, put, sample_heights, unpin }

with test_tabs

const finished = "Finished! Every join fits."
const helpers: List<Text> = ["Solve it for me", "Use the suggested height"]

fn clash(tab: BrowserTab) -> List<Text> { tab.texts(css(".report .alert:has(+ ul)")) }

fn put_and_pin(tab: BrowserTab, pupil: Str, centimeters: Int) {
  put(tab, pupil, centimeters)
  pin(tab, pupil)
}

test "pins that can't work are named above the bad joins, and nothing offers to finish" {
  tab = open_tab("/#make")
  put_and_pin(tab, "Ivo", 6)
  tab.focus("Ada")
  expect clash(tab) == [] and helpers.all(button => not tab.is_disabled(button))

  put_and_pin(tab, "Lola", 52)
  tab.focus("Ada")
  expect clash(tab) == ["Ivo and Lola can't both stay pinned there."]
  expect helpers.all(button => tab.is_disabled(button))

  put_and_pin(tab, "Kit", 121)
  expect clash(tab) == ["Kit can't stay pinned there."] and pinned(tab) == ["Ivo", "Kit", "Lola"]
  for pupil in ["Kit", "Lola"] { unpin(tab, pupil) }
  expect clash(tab) == [] and helpers.all(button => not tab.is_disabled(button))
}

test "moving the long cut can spoil a pin, and mend it" {
  tab = open_tab("/#make")
  pin(tab, "Ben")
  nudge(tab, "The long cut", "down", times: 4)
  expect tab.value("Above the cut") == "90" and clash(tab) == ["Ben can't stay pinned there."]
  nudge(tab, "The long cut", "up")
  expect clash(tab) == []
}

// The sample's heights, but for these pupils, who are given by their place in printed order.
fn sample_but(changes: [(Int, Int)]) -> List<Int> {
  var changed = sample_heights
  for (id, height) in changes { changed[id] = height }
  changed
}

fn saved_colors(tab: BrowserTab) -> List<Int> {
  text = tab.stored(:unsent, "extra-pupil") else panic("nothing was saved")
  design = json.decode<Design>(text) catch _ { panic("it can't be read") }
  design.pupils.flat_map(pupil => pupil.look.crayons.map(crayon => Int(crayon)))
}

test "solving fits the others round a pin, and the suggested height is one pupil's part in that" {
  tab = open_tab("/#make")
  put_and_pin(tab, "Ada", 114)
  put(tab, "Cleo", 63)
  colors = saved_colors(tab)
  tab.focus("Finn")
  tab.click("Use the suggested height")
  expect heights(tab) == sample_but([(0, 114), (2, 63), (5, 96)])

  tab.click("Undo")
  tab.click("Solve it for me")
  expect heights(tab) == sample_but([(0, 114), (2, 62), (3, 120), (5, 96), (7, 117), (9, 80)])
  expect tab.is_visible(finished) and pinned(tab) == ["Ada"] and saved_colors(tab) == colors
}
