// Puts a pupil's band into stretches, and into words.
import ../rules/body { Depth }
import ../rules/design { Design, PupilId, height_step }
import ../rules/pins { band }

// A run of heights with none left out.
pub data Stretch { key least: Depth, greatest: Depth }

pub fn stretches_of(design: Design, id: PupilId) -> List<Stretch> {
  var stretches = List<Stretch>()
  for depth in band(design, id) {
    if stretches.last()?.greatest == depth - height_step {
      stretches[stretches.size - 1].greatest = depth
    } else {
      stretches.push(Stretch { least: depth, greatest: depth })
    }
  }

  stretches
}

pub fn band_in_words(design: Design, id: PupilId) -> Text {
  runs = stretches_of(design, id).map(stretch => stretch.words())
  if runs.is_empty() { return "No height works with these pins." }
  "{design.name_of(id)} can stand with {runs.join(" or ")} cm above the cut."
}

fn Stretch.words(self) -> Text {
  if @least == @greatest { "{@least / 10}" } else { "{@least / 10} to {@greatest / 10}" }
}
