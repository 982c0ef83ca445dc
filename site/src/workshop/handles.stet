// The things in a picture that can be dragged, or moved with the arrow keys.
import ../rules/cuts { column_count, column_width, highest_level, lowest_level }
import ../rules/design { Design, PupilId, height_step, keeps_the_pins }

pub type Handle = pupil(PupilId) | long_cut | short_cut

// The element that hears its keys, which is in the printed picture.
pub fn Handle.element_id(self) -> HtmlName {
  match self {
    :pupil(id) => "pupil-{id}"
    :long_cut => "long-cut"
    :short_cut => "short-cut"
  }
}

pub fn Handle.moves_sideways(self) -> Bool { self == :short_cut }

// The short cut goes by columns, so that it always passes between pupils.
pub fn Handle.step(self) -> Int {
  if @moves_sideways() { column_width } else { height_step }
}

// How far down the picture it is, or for the short cut, how far across.
pub fn Handle.position(self, design: Design) -> Int {
  match self {
    :pupil(id) => design.pupils[id].top
    :long_cut => design.cuts.level
    :short_cut => design.cuts.split * column_width
  }
}

// Moves it to the nearest place that it can go.
pub fn Handle.move_to(self, edit design: Design, position: Int) {
  claim keeps_the_pins(old design, design)

  steps = (position + @step() / 2).floor_div(@step())
  match self {
    :pupil(id) => design.move_pupil(id, steps * @step())
    :long_cut => design.cuts.level = (steps * @step()).clamp(highest_level, lowest_level)
    :short_cut => design.cuts.split = steps.clamp(1, column_count - 1)
  }
}
