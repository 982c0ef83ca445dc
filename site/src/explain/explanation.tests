import test_tabs { css, open_tab }
import ../reading { numbers }

with test_tabs

test "the explanation has the maker's own slivers, in the order of the chain" {
  tab = open_tab("/#make")
  tab.press_in("Hana", "shift+up")
  tab.click("How it works")

  expect tab.texts(css(".who")).join(" ")
    == "Ben Ivo Esme Lola Gus Cleo Juno Finn Ada Hana Dev Kit In all"
  expect tab.texts(css(".how-much"))
    == [5, 9, 12, 12, 10, 12, 12, 12, 10, 15, 5, 10, 124].map(length => "{length} cm")
  cells = tab.texts(css("tbody td"))
  expect cells.size == 12 * 5
  expect cells[..5] == ["Ben", "5", "0", "5", "125"]
  expect cells[45..50] == ["Hana", "109", "94", "15", "115"]
  expect tab.texts(css(".sum")) == [
    "Before: 12 children of 130 cm make 1560 cm.",
    "After: they have shrunk to 1436 cm, and the one on the box is 124 cm. That's still 1560 cm.",
  ]
}

test "Esme's sliver goes to the thirteenth place, and then settles with the stack" {
  tab = open_tab("/#explain")
  sliver = "[data-place='2']"
  expect numbers(tab, "{sliver} svg", "viewBox") == [-260.0, 140.0, 520.0, 120.0]
  expect numbers(tab, sliver, "style")[1..] == [2.5 * 520.0, 0.0]
  tab.click("Stack them")
  expect numbers(tab, sliver, "style")[1..] == [12.5 * 520.0, 0.0]
  tab.click("Close the gaps")
  expect numbers(tab, sliver, "style")[1..] == [12.5 * 520.0, 60.0]
}

test "the staircase's top slides by exactly one place" {
  tab = open_tab("/#explain")
  tab.type("Slide the top along", "100")
  expect numbers(tab, ".tops", "transform") == [520.0, 0.0]
}

test "the staircase cuts Esme where the puzzle does" {
  tab = open_tab("/#explain")
  expect numbers(tab, ".tops > g:nth-of-type(3) svg", "viewBox") == [-260.0, -150.0, 520.0, 410.0]
  expect numbers(tab, ".staircase > g:nth-of-type(4) svg", "viewBox")
    == [-260.0, 260.0, 520.0, 1040.0]
}

test "closing Esme's gap lowers her hair by just her sliver" {
  tab = open_tab("/#explain")
  tab.click("Close the gaps")
  expect numbers(tab, ".lending > g:nth-of-type(3) .kept:nth-of-type(2)", "style") == [120.0]
}

test "two neighbors' names in capitals don't run together" {
  tab = open_tab("/#make")
  tab.click("Name and dress")
  for (id, name) in [(1, "MOHAMED"), (8, "MAHMOUD")] {
    tab.focus(css("#pupil-{id}"))
    tab.type("Name", name)
  }

  tab.click("How it works")
  first = tab.bounding_box(css(".who", text: "MOHAMED"))
  expect first.x + first.width < tab.bounding_box(css(".who", text: "MAHMOUD")).x
}

test "a name of any length stays in its column, however wide its letters are" {
  set_time_limit(120s)
  letter = each("W", "m", "d", "Ж", "ア", "🙂")
  tab = open_tab("/#make")
  tab.click("Name and dress")
  for length in 1..=10 {
    tab.focus(css("#pupil-{length}"))
    tab.type("Name", letter.repeat(length))
  }

  tab.click("How it works")
  column = tab.bounding_box(css("[data-place='0'] > rect")).width
  for place in 1..=12 {
    expect tab.bounding_box(css(".lending > g:nth-of-type({place}) .who")).width < column
  }
}
