import test_tabs { BrowserTab, css, open_tab, wait }
import ./gestures { take_hold }
import ./maker {
  color_warning, finished, glasses_warning, hat_warning, heights, listed_moves, name_tags, picked,
  pin, pinned, put, sample_heights, sample_names, unpin, walk_to, warnings,
}
import ./saves { saved_text }

with test_tabs

const partners = "Trade places with"
const kit_for_ben = "Ada Kit Cleo Dev Esme Finn Gus Hana Ivo Juno Ben Lola"

fn names(tab: BrowserTab) -> Text { name_tags(tab).join(" ") }
fn bad_joins(tab: BrowserTab) -> List<Text> { tab.texts(css(".report li b")) }
fn is_the_sample(tab: BrowserTab) -> Bool { tab.is_disabled("Back to the sample") }

fn choose(tab: BrowserTab, pupil: Str, partner: Str) {
  tab.focus(pupil)
  tab.click("Name and dress")
  tab.type(partners, partner)
}

fn trade(tab: BrowserTab, pupil: Str, partner: Str) {
  choose(tab, pupil, partner)
  tab.click("Trade")
}

// The picked pupil's hairdo, face, pattern and five colors.
fn outfit(tab: BrowserTab) -> List<Text> {
  var choices = ["Hairdo", "Face", "Pattern"].map(field => tab.value(field))
  for surface in ["Hair", "Skin", "Sweater", "Trousers", "Shoes"] {
    choices.push(tab.name_of(css(".crayons[aria-label='{surface}'] :checked")))
  }

  choices
}

test "the list has the other eleven, and choosing from it changes nothing" {
  tab = open_tab("/#make")
  choose(tab, "Ben", "11. Kit")
  expect tab.texts(css(".trading option")).join(", ")
    == "1. Ada, 3. Cleo, 4. Dev, 5. Esme, 6. Finn, 7. Gus, 8. Hana, 9. Ivo, 10. Juno, 11. Kit, 12. Lola"
  expect is_the_sample(tab) and tab.is_disabled("Undo") and picked(tab) == "Ben"
}

test "Ben and Kit take their outfits to each other's places and heights" {
  tab = open_tab("/#make")
  choose(tab, "Kit", "2. Ben")
  kits = outfit(tab)
  choose(tab, "Ben", "11. Kit")
  bens = outfit(tab)
  expect kits[2..4] == ["buttons", "Hair: ginger"] and bens[2..4] == ["stripes", "Hair: brown"]

  tab.click("Trade")
  expect names(tab) == kit_for_ben and heights(tab) == sample_heights
  expect tab.is_visible(finished) and warnings(tab) == [color_warning]
  expect tab.texts(css(".boards figcaption b")) == ["12 heads", "13 heads"]
  expect picked(tab) == "Ben" and tab.value("Name") == "Ben" and outfit(tab) == bens

  tab.click("Fit the joins")
  expect tab.is_visible("Ben can stand with 122 to 127 cm above the cut.")
  choose(tab, "Kit", "11. Ben")
  expect outfit(tab) == kits
}

test "a trade is one step, leaves the same place picked, is saved, and can be traded back" {
  tab = open_tab("/#make")
  trade(tab, "Ben", "11. Kit")
  tab.click("Undo")
  expect is_the_sample(tab) and tab.is_disabled("Undo") and picked(tab) == "Kit"
  tab.click("Redo")
  expect picked(tab) == "Ben"
  tab.reload()
  expect names(tab) == kit_for_ben

  trade(tab, "Ben", "2. Kit")
  expect is_the_sample(tab) and warnings(tab) == []
}

test "a trade between twins moves the pick, and leaves nothing to undo" {
  tab = open_tab("/#make")
  tab.focus("Ben")
  tab.click("Name and dress")
  tab.type("Name", "Kit")
  tab.type("Pattern", "Buttons")
  for crayon in ["Hair: ginger", "Trousers: navy", "Shoes: red"] { tab.click(crayon) }
  tab.reload()
  before = saved_text(tab)

  trade(tab, css("#pupil-1"), "11. Kit")
  expect tab.is_visible(css("#pupil-10.picked"))
  expect saved_text(tab) == before and tab.is_disabled("Undo")
}

// The colors of the trousers and the sleeves that are drawn in a column.
fn fills(tab: BrowserTab, picture: Str, column: Int) -> List<Text?> {
  ["legs", "arms"].map(
    part => tab.attribute(
      css("{picture} .piece-base [data-column='{column}'] g:first-child > [data-part='{part}']"),
      "fill",
    )
  )
}

test "the other screens show the traded class" {
  tab = open_tab("/#make")
  (bens, kits) = (fills(tab, ".board-printed", 1), fills(tab, ".board-printed", 11))
  expect bens != kits
  trade(tab, "Ben", "11. Kit")

  tab.click("How it works")
  cells = tab.texts(css("tbody td"))
  expect cells[..5] == ["Kit", "5", "0", "5", "125"]
  expect cells[55..] == ["Ben", "124", "114", "10", "120"]

  for (screen, picture) in [("The trick", ".trick"), ("Print", "#cut-out")] {
    tab.click(screen)
    expect fills(tab, picture, 1) == kits and fills(tab, picture, 11) == bens
  }

  shown = tab.texts(css(".paper-sheet .who"))
  expect shown[0] == "Kit" and shown[11] == "Ben"
}

test "a trade can put glasses or a hat at the cut" {
  tab = open_tab("/#make")
  trade(tab, "Gus", "5. Esme")
  expect tab.is_visible(finished) and tab.attribute("Gus", "aria-valuenow") == "260"
  expect warnings(tab).has(glasses_warning("Gus"))

  tab.click("Undo")
  trade(tab, "Finn", "2. Ben")
  expect tab.is_visible(finished) and tab.attribute("Finn", "aria-valuenow") == "50"
  expect warnings(tab).has(hat_warning)
}

test "bad joins stay with the place, and a trade clears the list of moves" {
  tab = open_tab("/#make")
  put(tab, "Ada", 114)
  before = heights(tab)
  expect bad_joins(tab) == ["Finn on Ada.", "Ada on Hana."]
  trade(tab, "Ada", "12. Lola")
  expect names(tab) == "Lola Ben Cleo Dev Esme Finn Gus Hana Ivo Juno Kit Ada"
  expect heights(tab) == before and before[0] == 114 and before[11] == 38
  expect bad_joins(tab) == ["Finn on Lola.", "Lola on Hana."]

  tab.click("Finish from here")
  expect listed_moves(tab) == ["Lowered Lola 18 cm."]
  trade(tab, "Ben", "3. Cleo")
  expect listed_moves(tab) == []
}

fn widths(tab: BrowserTab, pupil: Str) -> List<Text> {
  tab.focus(pupil)
  tab.click("Fit the joins")
  ["head", "body", "arms", "legs"].map(part => tab.value("Width of {part}"))
}

test "widths stay with the place" {
  tab = open_tab("/#make")
  tab.focus("Cleo")
  tab.type("Width of body", "270")
  (cleos, devs) = (widths(tab, "Cleo"), widths(tab, "Dev"))
  expect cleos[1] == "270" and devs[1] == "250"
  expect bad_joins(tab) == ["Gus on Cleo.", "Cleo on Juno."]

  trade(tab, "Cleo", "4. Dev")
  expect widths(tab, "Dev") == cleos and widths(tab, "Cleo") == devs
  expect bad_joins(tab) == ["Gus on Dev.", "Dev on Juno."]
}

test "with only a keyboard, a pupil with no name trades, and is called after their new place" {
  tab = open_tab("/#make")
  walk_to(tab, "Fit the joins", "tab")
  tab.press("right")
  walk_to(tab, "Name", "tab")
  tab.press("backspace")
  expect picked(tab) == "Pupil 5"

  walk_to(tab, partners, "tab")
  tab.press("down")
  tab.press("tab")
  tab.press(each("enter", "space"))
  expect names(tab) == "Ada Pupil 2 Cleo Dev Ben Finn Gus Hana Ivo Juno Kit Lola"
  expect picked(tab) == "Pupil 2" and tab.value("Name") == "" and tab.value("Hairdo") == "bun"
  expect heights(tab) == sample_heights and tab.is_focused("Trade")

  tab.press("ctrl+z")
  expect names(tab) == sample_names.join(" ").replace("Esme", "Pupil 5") and picked(tab) == "Ben"
}

fn notice(tab: BrowserTab) -> Text { tab.texts(css(".trading p")).join("") }

test "a pinned pupil stays in the list, but can't trade from either side until they're unpinned" {
  tab = open_tab("/#make")
  pin(tab, "Kit")
  for (pupil, partner) in [("Kit", "2. Ben"), ("Ben", "11. Kit")] {
    choose(tab, pupil, partner)
    expect tab.is_disabled("Trade") and notice(tab) == "Kit can't trade places while pinned."
    expect tab.count(css(".trading option")) == 11
  }

  tab.click("Fit the joins")
  pin(tab, "Ben")
  choose(tab, "Ben", "11. Kit")
  expect tab.is_disabled("Trade") and notice(tab) == "Ben and Kit can't trade places while pinned."

  trade(tab, "Ada", "12. Lola")
  expect notice(tab) == "" and pinned(tab) == ["Ben", "Kit"] and heights(tab) == sample_heights
  tab.click("Undo")

  tab.click("Fit the joins")
  for pupil in ["Ben", "Kit"] { unpin(tab, pupil) }
  trade(tab, "Ben", "11. Kit")
  expect names(tab) == kit_for_ben
}

test "a pin from another tab stops a trade in this one, and a trade shows in both" {
  (first, second) = (open_tab("/#make"), open_tab("/#make"))
  choose(first, "Ben", "11. Kit")
  pin(second, "Kit")
  wait(1s)
  expect first.is_disabled("Trade")

  unpin(second, "Kit")
  wait(1s)
  first.click("Trade")
  wait(1s)
  expect names(second) == kit_for_ben and second.is_disabled("Undo")
}

test "Trade acts on the pupil that the list shows, and a second press trades back" {
  set_time_limit(120s)
  tab = open_tab("/#make")

  // Picking the pupil who was chosen takes them out of the list.
  for (choice, pupil, shown, after) in [
    ("11. Kit", "Kit", "1. Ada", "Kit Ben Cleo Dev Esme Finn Gus Hana Ivo Juno Ada Lola"),
    ("1. Ada", "Ada", "2. Ben", "Ben Ada Cleo Dev Esme Finn Gus Hana Ivo Juno Kit Lola"),
    ("11. Kit", "Ben", "11. Kit", kit_for_ben),
  ] {
    choose(tab, "Esme", choice)
    tab.focus(pupil)
    expect tab.texts(css(".trading option:checked")) == [shown]
    tab.click("Trade")
    expect names(tab) == after and picked(tab) == pupil
    tab.click("Trade")
    expect is_the_sample(tab) and picked(tab) == pupil
  }
}

test "a trade in the middle of a drag calls the drag off, and is still one step" {
  tab = open_tab("/#make")
  choose(tab, "Ben", "11. Kit")
  hand = take_hold(tab, "Ben")
  hand.move_diagonally(-20.0)
  expect heights(tab) != sample_heights
  tab.press_in("Trade", "enter")
  hand.move_diagonally(-40.0)
  hand.let_go()
  expect names(tab) == kit_for_ben and heights(tab) == sample_heights and picked(tab) == "Ben"
  tab.click("Undo")
  expect is_the_sample(tab) and tab.is_disabled("Undo")
}

test "the list and its button share a line on a phone, even with the widest name" {
  tab = open_tab("/#make")
  tab.resize(360, 740)
  tab.click("Name and dress")
  tab.type("Name", "WWWWWWWWWW")
  choose(tab, "Ben", "5. WWWWWWWWWW")
  (list, button) = (tab.bounding_box(css(".trading select")), tab.bounding_box("Trade"))
  expect list.x + list.width < button.x and button.y < list.y + list.height
  expect not tab.overflows_horizontally(css("html"))
}
