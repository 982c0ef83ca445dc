// Traces a part from the same widths that the joins are checked with.
import ../rules/body { Build, Depth, Part }

// The corners of a polygon round a whole part.
pub fn outline(build: Build, part: Part) -> Text { band(build, part, part.top, part.bottom) }

// The same for the stretch of a part between two depths, such as a hand or a shoe.
pub fn band(build: Build, part: Part, from: Depth, to: Depth) -> Text {
  depths = corner_depths(part, from, to)
  right = depths.map(depth => corner(build.span_at(part, depth).right, depth))
  left = depths.map(depth => corner(build.span_at(part, depth).left, depth))
  (right + left.reversed()).join(" ")
}

fn corner(half_millimeters: Int, depth: Depth) -> Text { "{F64(half_millimeters) / 2.0},{depth}" }

// Corners are closest together where the outline bends most, and a straight side needs none.
fn corner_depths(part: Part, from: Depth, to: Depth) -> List<Depth> {
  var depths: List<Depth> = [from, to]
  for step in 1..=10 {
    from_end = part.curve * step * step / 100
    for depth in [part.top + from_end, part.bottom - from_end] {
      if from < depth < to and not depths.has(depth) { depths.push(depth) }
    }
  }

  depths.sorted()
}
