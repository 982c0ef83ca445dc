// The shape of a cartoon pupil. Every length is in millimeters of a life-size child, and a depth is
// measured down from the top of the head. The drawing and the check of the joins both take their
// outlines from here.
import json { Json }

pub const pupil_height = 1300

// How far the middle of each leg is from the middle of the pupil.
pub const stance = 62

pub type Depth = Int where 0 <= it <= pupil_height

// A part runs from the depth `top` to `bottom`. Its ends are rounded off by `taper` on each side,
// over a length of `curve`. Ears, arms and legs come in pairs, and the width is that of one.
pub table Part | top: Depth | bottom: Depth | usual_width: Int | taper: Int | curve: Int {
  head         | 0          | 440           | 330              | 90         | 150
  ears         | 280        | 360           | 34               | 10         | 40
  body         | 440        | 880           | 250              | 20         | 40
  arms         | 445        | 860           | 72               | 22         | 70
  legs         | 880        | 1300          | 104              | 12         | 24
}

// A part can be made wider or narrower by its taper, which is just enough for any two cuts through
// it to be given the same width.
pub fn Part.narrowest(self) -> Int { @usual_width - @taper }
pub fn Part.widest(self) -> Int { @usual_width + @taper }

pub fn Part.is_cut_at(self, depth: Depth) -> Bool { @top < depth < @bottom }

// How much a part can lose from either end and still look whole. What's left is a flat haircut, a
// chin tucked into a collar, a square shoulder, a hem or a thin sole. Half an ear fools nobody.
pub table spare_length(part: Part) -> Int {
  :ears => 0
  else  => 80
}

// Whether what's above a cut looks whole with nothing under it.
pub fn Part.can_end_at(self, depth: Depth) -> Bool { @bottom - depth <= spare_length(self) }

// Whether what's below a cut looks whole with nothing over it.
pub fn Part.can_start_at(self, depth: Depth) -> Bool { depth - @top <= spare_length(self) }

// How much width the rounded ends take away at this depth. Each corner is a quarter of an ellipse.
pub fn Part.rounding_at(self, depth: Depth) -> Int {
  claim 0 <= result <= 2 * @taper

  from_end = min(depth - @top, @bottom - depth).clamp(0, @curve)
  along = 1000 - 1000 * from_end / @curve
  across = (1000 * 1000 - along * along).isqrt()
  2 * @taper * (1000 - across) / 1000
}

// The depths between which the eyes and the mouth are drawn, whichever face is chosen.
pub table Feature | top: Depth | bottom: Depth {
  eyes            | 230        | 280
  mouth           | 350        | 410
}

// How wide each of a pupil's parts is at its widest, in the order of Part.
pub data Build is Json { widths: [Int; 5] }
  where every part in Part.all { part.narrowest() <= widths[Int(part)] <= part.widest() }

pub const usual_build = Build {
  widths: [
    Part.head.usual_width,
    Part.ears.usual_width,
    Part.body.usual_width,
    Part.arms.usual_width,
    Part.legs.usual_width,
  ],
}

pub fn Build.width(self, part: Part) -> Int {
  claim part.narrowest() <= result <= part.widest()

  @widths[Int(part)]
}

pub fn Build.set_width(edit self, part: Part, width: Int) {
  require part.narrowest() <= width <= part.widest()

  @widths[Int(part)] = width
}

pub fn Build.width_at(self, part: Part, depth: Depth) -> Int {
  @width(part) - part.rounding_at(depth)
}

// Where a part lies across the picture, measured from the pupil's middle. For a pair, it's the one
// on the right, and the other is its mirror image. These are in half millimeters, so that an odd
// width can be centered exactly.
pub data Span { left: Int, right: Int }

pub fn Build.span_at(self, part: Part, depth: Depth) -> Span {
  claim result.right - result.left == 2 * @width_at(part, depth)

  width = @width_at(part, depth)
  left = match part {
    :head | :body => -width
    :ears => @width_at(:head, depth)
    :arms => @width_at(:body, depth)
    :legs => 2 * stance - width
  }

  Span { left, right: left + 2 * width }
}
