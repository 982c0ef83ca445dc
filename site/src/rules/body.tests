test "a head is full width in the middle, and rounded at both ends" {
  expect usual_build.width_at(:head, 220) == 330
  expect usual_build.width_at(:head, 0) == 150
  expect usual_build.width_at(:head, 440) == 150

  // Three fifths of the way along an ellipse, it's four fifths as wide.
  expect usual_build.width_at(:head, 60) == 150 + 180 * 4 / 5
}

test "a cut between two parts goes through neither" {
  expect Part.all.filter(part => part.is_cut_at(440)).is_empty()
  expect Part.all.filter(part => part.is_cut_at(300)) == [:head, :ears]
  expect Part.all.filter(part => part.is_cut_at(600)) == [:body, :arms]
}

test "a chin ends naturally, but half a face or half an ear doesn't" {
  expect Part.head.can_end_at(360) and not Part.head.can_end_at(359)
  expect Part.body.can_start_at(520) and not Part.body.can_start_at(521)
  expect not Part.ears.can_end_at(359) and not Part.ears.can_start_at(281)
}

test "the arms stay against a body that's widened" {
  var build = usual_build
  build.set_width(:body, 270)
  expect build.span_at(:body, 600) == Span { left: -270, right: 270 }
  expect build.span_at(:arms, 600) == Span { left: 270, right: 270 + 2 * 72 }
}
