// A join is what meets at the long cut in one column. This finds what's wrong with one.
import ./body { Build, Depth, Feature, Part, pupil_height }
import ./cuts { Arrangement, Column, columns }
import ./design { Design, PupilId, pupil_in }
import ./paper { heads_shown }

// Every child has to lend something, and nobody can lose so much that it shows.
pub const thinnest_sliver = 30
pub const thickest_sliver = 180

// Every child has to keep this much of the eyes, and this much of the mouth.
const thinnest_feature = 10

// With less than this of either, a face passes but looks odd.
const ample_feature = 20

// What one side of the cut has of a pupil.
pub data Half { id: PupilId, depth: Depth, build: Build }

// A side is none if it comes from the empty column.
pub data Join { upper: Half?, lower: Half? }

pub type Fault =
  | repeats(length: Int)
  | too_thin(sliver: Int)
  | too_thick(sliver: Int)
  | nothing_below(Part)
  | nothing_above(Part)
  | missing(List<Feature>)
  | mismatch(part: Part, upper_width: Int, lower_width: Int)

fn half_in(design: Design, column: Column) -> Half? {
  id = try pupil_in(column)
  Half { id, depth: design.depth(id), build: design.pupils[id].build }
}

pub fn join_at(design: Design, arrangement: Arrangement, column: Column) -> Join {
  Join {
    upper: half_in(design, design.cuts.column_over(column, arrangement)),
    lower: half_in(design, column),
  }
}

// The child at a join has everything down to `upper_depth`, and everything from `lower_depth` on.
pub fn Join.upper_depth(self) -> Depth { @upper?.depth else 0 }
pub fn Join.lower_depth(self) -> Depth { @lower?.depth else pupil_height }

// How much shorter than a printed pupil this child is.
pub fn Join.sliver(self) -> Int { @lower_depth() - @upper_depth() }

// How wide a part is at the cut, or none if the cut doesn't go through it.
pub fn cut_width(side: Half?, part: Part) -> Int? {
  half = try side
  if part.is_cut_at(half.depth) { half.build.width_at(part, half.depth) } else { none }
}

pub fn Join.part_fault(self, part: Part) -> Fault? {
  match (cut_width(@upper, part), cut_width(@lower, part)) {
    _ if part.can_end_at(@upper_depth()) and part.can_start_at(@lower_depth()) => none
    (some(upper), some(lower)) if upper != lower => :mismatch(part, upper, lower)
    (some(_), none) if not part.can_end_at(@upper_depth()) => :nothing_below(part)
    (none, some(_)) if not part.can_start_at(@lower_depth()) => :nothing_above(part)
    else => none
  }
}

fn Join.sliver_fault(self) -> Fault? {
  sliver = @sliver()
  if sliver < 0 { return :repeats(-sliver) }
  if sliver < thinnest_sliver { return :too_thin(sliver) }
  if sliver > thickest_sliver { return :too_thick(sliver) }
  none
}

// How much of a feature is left to a child who has nothing between these depths.
fn length_kept(feature: Feature, upper: Depth, lower: Depth) -> Int {
  above = upper.clamp(feature.top, feature.bottom) - feature.top
  below = feature.bottom - lower.clamp(feature.top, feature.bottom)
  above + below
}

fn Join.keeps(self, feature: Feature) -> Bool {
  length_kept(feature, @upper_depth(), @lower_depth()) >= thinnest_feature
}

// The first thing to put right at a join of the swapped picture. Widths come last, since moving a
// pupil changes them.
pub fn Join.fault(self) -> Fault? {
  claim (result is none)
    == (thinnest_sliver <= @sliver() <= thickest_sliver
      and every part: Part { @part_fault(part) is none }
      and every feature: Feature { @keeps(feature) })

  if @sliver_fault() is some(fault) { return fault }
  faults = Part.all.filter_map(part => @part_fault(part))
  if faults.first_where(fault => fault is not :mismatch(..)) is some(fault) { return fault }
  missing = Feature.all.filter(feature => not @keeps(feature))
  if not missing.is_empty() { return :missing(missing) }
  faults.first()
}

// Whether a join at these depths has no fault once its widths are matched.
pub fn can_join(upper: Depth, lower: Depth) -> Bool {
  thinnest_sliver <= lower - upper <= thickest_sliver
    and Part.all.all(part => match (part.is_cut_at(upper), part.is_cut_at(lower)) {
      (true, false) => part.can_end_at(upper)
      (false, true) => part.can_start_at(lower)
      else => true
    })
    and Feature.all.all(feature => length_kept(feature, upper, lower) >= thinnest_feature)
}

pub proof fn only_widths_are_left(join: Join) {
  claim (join.fault() is none)
    == (can_join(join.upper_depth(), join.lower_depth())
      and every part: Part { join.part_fault(part) is not some(:mismatch(..)) })
}

pub fn has_thin_face(upper: Depth, lower: Depth) -> Bool {
  Feature.all.any(feature => length_kept(feature, upper, lower) < ample_feature)
}

// A head counts when more than half of it is there. A tuft of hair on a pair of legs has none, and
// one face stacked on another has two.
fn Join.heads(self) -> Int {
  whole = Part.head.bottom
  length = min(@upper_depth(), whole) + max(whole - @lower_depth(), 0)
  if 2 * length > 3 * whole { 2 } else if 2 * length > whole { 1 } else { 0 }
}

pub fn head_count(design: Design, arrangement: Arrangement) -> Int {
  claim result == columns.sum(column => heads_shown(design, arrangement, column))

  columns.sum(column => heads_in(design, arrangement, column))
}

pub fn heads_in(design: Design, arrangement: Arrangement, column: Column) -> Int {
  claim result == heads_shown(design, arrangement, column)

  join_at(design, arrangement, column).heads()
}
