import ../reading { crossings, numbers_in }
import ../rules/body { usual_build }

// An outline is straight between its corners, and so strays from the curve that the rules measure.
// Two edges that meet by the rules are apart by the difference in how far they stray.
test "wherever two cuts through a part match by the rules, they're drawn within a millimeter" {
  part = each(Part.head, :ears, :body, :arms, :legs)
  var left_errors = List<F64>(), right_errors = List<F64>()
  for width in [part.narrowest(), part.usual_width + 1, part.widest()] {
    var build = usual_build
    build.set_width(part, width)
    points = numbers_in(outline(build, part))
    for depth in part.top + 1..part.bottom {
      span = build.span_at(part, depth)
      [left, right] = crossings(points, F64(depth)) else panic("a part has two sides")
      left_errors.push(left - F64(span.left) / 2.0)
      right_errors.push(right - F64(span.right) / 2.0)
    }
  }

  expect spread(left_errors) < 1.0
  expect spread(right_errors) < 1.0
}

fn spread(errors: [F64]) -> F64 {
  var least = 0.0, most = 0.0
  for error in errors {
    least = min(least, error)
    most = max(most, error)
  }

  most - least
}
