import test_tabs { BrowserTab, css, open_tab }
import ./maker { color_warning, finished, hat_warning, id_of, name_tags, warnings }

with test_tabs

fn dress_cleo() -> BrowserTab {
  tab = open_tab("/#make")
  tab.focus(css("#pupil-2"))
  tab.click("Name and dress")
  tab
}

test "a name belongs to one pupil, and a blank one gets a number" {
  tab = dress_cleo()
  tab.type("Name", "Zoë")
  tab.focus(css("#pupil-0"))
  expect tab.value("Name") == "Ada"
  tab.type("Name", " ")
  expect name_tags(tab)[..4] == ["Pupil 1", "Ben", "Zoë", "Dev"]
}

test "the class's name goes on the slate" {
  tab = dress_cleo()
  tab.type("Class", "The Otters")
  expect tab.has_text(css(".board-printed .piece-base"), "The Otters")
}

test "a name stops at 10 characters, and the class's at 14" {
  tab = open_tab("/#make")
  tab.click("Name and dress")
  tab.type("Name", "Christopher")
  tab.type("Class", "The Mighty Otters")
  expect name_tags(tab)[id_of("Esme")] == "Christophe" and tab.value("Class") == "The Mighty Ott"
}

test "a new outfit is drawn, and leaves the design finished" {
  tab = dress_cleo()
  lenses = css(".board-swapped .piece-left [data-column='2'] circle[r='48']")
  expect tab.count(lenses) == 0
  tab.type("Face", "Glasses")
  tab.type("Hairdo", "Paper crown")
  tab.type("Pattern", "Spots")
  expect tab.count(lenses) == 2
  expect tab.value("Hairdo") == "crown" and tab.value("Pattern") == "spots"
  expect tab.is_visible(finished)
}

test "a color that changes at the cut is pointed out, and can be matched" {
  tab = dress_cleo()
  tab.click("Shoes: teal")
  expect not tab.is_visible(color_warning)
  tab.click("Sweater: red")
  expect tab.is_visible(color_warning)
  tab.click("Match the colors")
  expect tab.is_checked("Sweater: red") and not tab.is_visible(color_warning)

  // Gus comes before Cleo in the chain, and Finn comes two after.
  for id in [6, 5] {
    tab.focus(css("#pupil-{id}"))
    expect tab.is_checked("Sweater: red")
  }
}

test "a bobble hat that meets hair at the cut is pointed out" {
  tab = dress_cleo()
  tab.type("Hairdo", "Bobble hat")
  expect not tab.is_visible(hat_warning)

  // The top 5 cm of Ben land on Ivo, who is cut at 14 cm.
  for (id, hairdo, is_warned) in [
    (1, "Bobble hat", true), (8, "Bobble hat", false), (1, "Bun", true),
  ] {
    tab.focus(css("#pupil-{id}"))
    tab.type("Hairdo", hairdo)
    expect tab.is_visible(hat_warning) == is_warned and tab.is_visible(finished)
  }

  // At 19 cm, the cut is under Ivo's brim.
  tab.press_in(css("#pupil-8"), "shift+up")
  expect not tab.is_visible(hat_warning) and tab.is_visible(finished)
  tab.press("down")
  expect tab.is_visible(hat_warning)
}

test "hair that's hidden under two hats doesn't change color at the cut" {
  tab = dress_cleo()
  for id in [1, 8] {
    tab.focus(css("#pupil-{id}"))
    tab.type("Hairdo", "Bobble hat")
  }

  tab.click("Hair: pink")
  expect warnings(tab) == []
  tab.type("Hairdo", "Bun")
  expect warnings(tab) == [hat_warning]
}
