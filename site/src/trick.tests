import test_tabs { BrowserTab, css, open_tab }
import ./reading { crossings, drawn_top, numbers }

with test_tabs

const swap = "Swap the top pieces"

test "twelve children become thirteen, and go back" {
  tab = open_tab("/")
  for count in [12, 13, 12] {
    expect tab.texts(css(".trick h2")) == ["{count} children"]
    expect tab.texts(css(".head-numbers span")) == List.filled_by(count, index => "{index + 1}")
    expect tab.count(css(".head-numbers div:nth-child(7) span")) == count - 12
    tab.click(swap)
  }
}

test "a click on the picture itself swaps the pieces too" {
  tab = open_tab("/")
  for (count, words) in [
    ("13 children", "The same three pieces, with nothing redrawn. So who is new?"),
    ("12 children", "Someone has gone again. Can you say who?"),
  ] {
    tab.click(css(".picture"))
    expect tab.texts(css(".trick [role='status'] > *")) == [count, words]
  }
}

// Each piece's window on the picture, and the height and outline of everyone who is drawn on it.
fn artwork(tab: BrowserTab) -> List<List<F64>> {
  var found = List<List<F64>>()
  for (piece, from, to) in [("left", 0, 5), ("right", 5, 13), ("base", 0, 13)] {
    found.push(numbers(tab, ".piece-{piece} svg", "viewBox"))
    for column in from..to {
      if column == 6 { continue }
      pupil = ".piece-{piece} [data-column='{column}']"
      found.push(numbers(tab, pupil, "transform"))
      found.push(numbers(tab, "{pupil} [data-part=head]", "points"))
    }
  }

  found
}

test "a swap slides two of the three pieces, and redraws nobody" {
  tab = open_tab("/")
  before = artwork(tab)
  tab.click(swap)
  expect tab.count(css(".piece")) == 3
  expect artwork(tab) == before
  expect numbers(tab, ".piece-left svg", "viewBox") == [0.0, 0.0, 2600.0, 1600.0]
  expect numbers(tab, ".piece-left", "style") == [4160.0]
  expect numbers(tab, ".piece-right", "style") == [-2600.0]
  expect numbers(tab, ".piece-base", "style") == [0.0]
}

// Where a part's outline crosses the long cut. For a pair, that's the one on the right.
fn edges(tab: BrowserTab, column: Int, part: Str) -> List<F64> {
  side = if part is "arms" | "legs" { "[transform='scale(1 1)']" } else { "" }
  polygon = ".piece-base [data-column='{column}'] {side} [data-part={part}]"
  crossings(numbers(tab, polygon, "points"), 1600.0 - drawn_top(tab, ".trick", column))
}

test "the outlines as drawn meet at the cut, to within a millimeter" {
  tab = open_tab("/")
  var met = List<Text>()
  for part in ["head", "body", "arms", "legs"] {
    for column in 0..13 {
      over = (column + 5) % 13
      if column == 6 or over == 6 { continue }
      (upper, lower) = (edges(tab, over, part), edges(tab, column, part))
      if upper.is_empty() or lower.is_empty() { continue }
      expect (upper[0] - lower[0]).abs() < 1.0 and (upper[1] - lower[1]).abs() < 1.0
      met.push(part)
    }

    // Four pupils are cut through each part, so it has three joins.
    expect met.count(it => it == part) == 3
  }
}

// How many columns from the left the middle of Kit's head is on the screen.
fn place_of_kit(tab: BrowserTab) -> F64 {
  frame = tab.bounding_box(css(".picture"))
  head = tab.bounding_box(css(".piece-right [data-column='11'] [data-part=head]"))
  13.0 * (head.x + head.width / 2.0 - frame.x) / frame.width
}

test "Kit's top goes from the twelfth column to the box in the seventh" {
  tab = open_tab("/")
  tab.set_reduced_motion(true)
  expect (place_of_kit(tab) - 11.5).abs() < 0.02
  tab.click(swap)
  expect (place_of_kit(tab) - 6.5).abs() < 0.02
}
