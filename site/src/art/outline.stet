// Traces a part from the same widths that the joins are checked with.
import ../rules/body { Build, Depth, Part, Span, usual_build }

// The corners of a polygon round a whole part.
pub fn outline(build: Build, part: Part) -> Text { strip(build, part, part.top, part.bottom) }

// The same for the stretch of a part between two depths, such as a hand or a shoe.
pub fn strip(build: Build, part: Part, from: Depth, to: Depth) -> Text {
  depths = corner_depths(part, from, to)
  right = depths.map(depth => corner(build.span_at(part, depth).right, depth))
  left = depths.map(depth => corner(build.span_at(part, depth).left, depth))
  (right + left.reversed()).join(" ")
}

fn corner(half_millimeters: Int, depth: Depth) -> Text { "{F64(half_millimeters) / 2.0},{depth}" }

fn corner_depths(part: Part, from: Depth, to: Depth) -> List<Depth> {
  [from] + corners[Int(part)].filter(depth => from < depth < to) + [to]
}

// A wider part has the same curves further out, so the same depths do for every build.
const corners: List<List<Depth>> = Part.all.map(corners_of)

// The depths at which a part needs a corner, between its top and its bottom. Each line runs on for
// as long as it can.
fn corners_of(part: Part) -> List<Depth> {
  spans = List.filled_by(part.bottom + 1, depth => usual_build.span_at(part, depth))
  var depths = List<Depth>(), start = part.top
  for depth in part.top + 1..part.bottom {
    if not is_nearly_straight(spans[start..depth + 2]) {
      depths.push(depth)
      start = depth
    }
  }

  depths
}

// Whether lines from the first span to the last pass less than half a millimeter from all the
// others. Then two edges that meet by the rules are drawn less than a millimeter apart.
fn is_nearly_straight(spans: [Span]) -> Bool {
  length = spans.size - 1
  (first, last) = (spans[0], spans[length])
  for along, span in spans {
    left_error = (span.left - first.left) * length - (last.left - first.left) * along
    right_error = (span.right - first.right) * length - (last.right - first.right) * along
    if max(left_error.abs(), right_error.abs()) >= length { return false }
  }

  true
}
