// Finishing a design round its pins.
import test_tabs { BrowserTab, css, open_tab }
import ./maker { nudge, pin, pinned, put, unpin }

with test_tabs

const helpers: List<Text> = ["Solve it for me", "Use the suggested height"]

fn clash(tab: BrowserTab) -> List<Text> { tab.texts(css(".report .alert:has(+ ul)")) }

fn put_and_pin(tab: BrowserTab, pupil: Str, centimeters: Int) {
  put(tab, pupil, centimeters)
  pin(tab, pupil)
}

test "pins that can't work are named above the bad joins, and nothing offers to finish" {
  tab = open_tab("/#make")
  put_and_pin(tab, "Ivo", 6)
  tab.focus("Ada")
  expect clash(tab) == [] and helpers.all(button => not tab.is_disabled(button))

  put_and_pin(tab, "Lola", 52)
  tab.focus("Ada")
  expect clash(tab) == ["Ivo and Lola can't both stay pinned there."]
  expect helpers.all(button => tab.is_disabled(button))

  put_and_pin(tab, "Kit", 121)
  expect clash(tab) == ["Kit can't stay pinned there."] and pinned(tab) == ["Ivo", "Kit", "Lola"]
  for pupil in ["Kit", "Lola"] { unpin(tab, pupil) }
  expect clash(tab) == [] and helpers.all(button => not tab.is_disabled(button))
}

test "moving the long cut can spoil a pin, and mend it" {
  tab = open_tab("/#make")
  pin(tab, "Ben")
  nudge(tab, "The long cut", "down", times: 4)
  expect tab.value("Above the cut") == "90" and clash(tab) == ["Ben can't stay pinned there."]
  nudge(tab, "The long cut", "up")
  expect clash(tab) == []
}
