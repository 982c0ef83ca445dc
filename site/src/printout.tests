import test_tabs { css, open_tab, wait }
import ./reading { numbers }
import ./workshop/maker { unreadable }
import ./workshop/saves { store_text }

with test_tabs

test "a design's own cuts are printed only once it's finished" {
  tab = open_tab("/#make")
  tab.press_in("The short cut", "right")
  tab.press_in("The long cut", "shift+up")
  tab.click("Print")
  expect tab.attribute(css(".cut-marks"), "d") == "M0 1600H6760M2600 0V1600"

  tab.click("Finish yours")
  tab.click("Solve it for me")
  tab.click("print it")
  expect tab.attribute(css(".cut-marks"), "d") == "M0 1550H6760M3120 0V1550"
  expect numbers(tab, "#cut-out .piece-left svg", "viewBox") == [0.0, 0.0, 3120.0, 1550.0]
}

test "the paper has the sheets and none of the controls, and the secret can be left out" {
  tab = open_tab("/#print")
  tab.set_printing(true)
  expect tab.texts(css("h2")) == ["The Extra Pupil", "The secret: everyone lends a sliver"]
  expect not tab.is_visible("Print the puzzle") and not tab.is_visible("Make your own")
  expect numbers(tab, "#cut-out .piece-left", "style") == [0.0]

  tab.set_printing(false)
  expect tab.is_visible("Print the puzzle") and tab.is_visible("Make your own")
  tab.click("Add a sheet with the secret")
  expect tab.texts(css("h2")) == ["The Extra Pupil"]
}

test "the notice of an unreadable design isn't printed" {
  tab = open_tab("/#print")
  store_text(tab, "\{")
  tab.reload()
  expect tab.is_visible(unreadable)
  tab.set_printing(true)
  expect not tab.is_visible(unreadable) and tab.count(css(".paper-sheet")) == 2
}

test "the saved picture is an SVG file with its cuts marked" {
  tab = open_tab("/#print")
  tab.click("Save the picture as SVG")
  wait(1s)
  [file] = tab.downloads() else panic("one file should be saved")
  expect file.name == "the-extra-pupil.svg"
  expect file.text().starts_with("<svg xmlns=")
  expect file.text().contains("M0 1600H6760M2600 0V1600")
}

test "a control character in the class's name doesn't spoil the saved picture" {
  tab = open_tab("/#make")
  tab.click("Name and dress")
  tab.type("Class", "Zoë\u{b}&\u{1}<4B>\u{ffff}")
  tab.click("Print")
  tab.click("Save the picture as SVG")
  wait(1s)
  [file] = tab.downloads() else panic("one file should be saved")
  expect file.text().contains(">Zoë\u{fffd}&amp;\u{fffd}&lt;4B&gt;\u{fffd}<")
}

test "no character that XML forbids gets into the file, from either field" {
  set_time_limit(120s)
  forbidden = List.filled_by(32, code => u32(code)).filter(code => code is not (9 | 10 | 13))
    + [0xfffe, 0xffff]
  tab = open_tab("/")
  for codes in forbidden.chunks(10) {
    pasted = codes.map(code => "{Char.of(code) else panic("none is a surrogate")}").join("")
    tab.click("Make your own")
    tab.click("Name and dress")
    for field in ["Name", "Class"] { tab.type(field, pasted) }
    tab.click("Print")
    tab.click("Save the picture as SVG")
    wait(1s)
  }

  files = tab.downloads()
  expect files.size == 4
  for file in files {
    for char in file.text().chars { expect not forbidden.has(u32(Int(char))) }
  }
}
