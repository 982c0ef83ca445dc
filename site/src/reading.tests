// Reads a drawing back from the page, so that tests can measure what a person would see.
import test_tabs { BrowserTab, css }

// The numbers in an attribute, such as those of "translate(0 -40)".
pub fn numbers(tab: BrowserTab, selector: Str, attribute: Str) -> List<F64> {
  numbers_in(tab.attribute(css(selector), attribute) else panic("no such attribute"))
}

pub fn numbers_in(text: Str) -> List<F64> {
  var spaced = ""
  for char in text.chars {
    spaced.push_char(if char is '0'..='9' | '.' | '-' { char } else { ' ' })
  }

  spaced.words().list().filter_map(word => word.to_float())
}

// Where a polygon's sides cross a horizontal line, from left to right.
pub fn crossings(points: [F64], y: F64) -> List<F64> {
  var found = List<F64>()
  for at in 0..points.size by 2 {
    next = (at + 2) % points.size
    (x1, y1, x2, y2) = (points[at], points[at + 1], points[next], points[next + 1])
    if (y1 <= y) != (y2 <= y) { found.push(x1 + (x2 - x1) * (y - y1) / (y2 - y1)) }
  }

  found.sort_with((a, b) => a < b)
  found
}

// How far down the picture a pupil is drawn.
pub fn drawn_top(tab: BrowserTab, picture: Str, column: Int) -> F64 {
  numbers(tab, "{picture} .piece-base [data-column='{column}']", "transform")[1]
}
