// Says who was moved by finishing.
import ../rules/design { Design, pupil_count }
import ../units { centimeters }

// They're in printed order. It's empty if nobody moved.
pub fn moves_in_words(before: Design, after: Design) -> Text {
  var sentences = List<Text>()
  for id in 0..pupil_count {
    rise = before.pupils[id].top - after.pupils[id].top
    if rise == 0 { continue }
    verb = if rise > 0 { "Raised" } else { "Lowered" }
    sentences.push("{verb} {after.name_of(id)} {centimeters(rise.abs())}.")
  }

  sentences.join(" ")
}
