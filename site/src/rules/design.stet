// A design is one picture of twelve pupils, and where to cut it. It may or may not work yet.
import json { Json }
import unicode
import ./body { Build, Depth, pupil_height }
import ./cuts { Column, Cuts, column_count }
import ./look { Look }

pub const pupil_count = 12

// Nobody is printed in this column. The extra pupil appears there.
pub const empty_column = 6

// These leave room for a hat under the ceiling, and keep everyone's feet above the floor.
pub const highest_top = 150
pub const lowest_top = 1650

// Pupils and the long cut move by whole centimeters, and finishing tries only those heights.
pub const height_step = 10

// Pupils are numbered from left to right, as printed.
pub type PupilId = Int where 0 <= it < pupil_count
pub type Top = Int where highest_top <= it <= lowest_top

// `top` is how far the top of the head is below the top of the picture.
pub data Pupil { name: Text, top: Top, build: Build, look: Look, is_pinned: Bool = false }

// A design with no pins is saved just as it was before there were any.
pub Pupil is Json { omits_defaults = true }

pub data Design is Json { title: Text, cuts: Cuts, pupils: [Pupil; 12] }

pub fn column_of(id: PupilId) -> Column {
  claim pupil_in(result) == id

  if id < empty_column { id } else { id + 1 }
}

pub fn pupil_in(column: Column) -> PupilId? {
  if column == empty_column { return none }
  if column < empty_column { column } else { column - 1 }
}

pub fn Design.name_of(self, id: PupilId) -> Text {
  name = unicode.trim(@pupils[id].name)
  if name.is_empty() { "Pupil {id + 1}" } else { name }
}

// How much of a pupil is above the long cut.
pub fn Design.depth(self, id: PupilId) -> Depth {
  (@cuts.level - @pupils[id].top).clamp(0, pupil_height)
}

// The least and the most of a pupil that the picture has room for above the long cut.
pub fn Design.least_depth(self) -> Depth { max(@cuts.level - lowest_top, 0) }
pub fn Design.greatest_depth(self) -> Depth { min(@cuts.level - highest_top, pupil_height) }

// Moves a pupil up or down, as far as the picture has room for, unless they're pinned.
pub fn Design.move_pupil(edit self, id: PupilId, top: Int) {
  claim keeps_the_pins(old self, self)

  if not @pupils[id].is_pinned { @pupils[id].top = top.clamp(highest_top, lowest_top) }
}

// The same pupils are pinned, and each of them is at the same place in the picture.
pub spec fn keeps_the_pins(before: Design, after: Design) -> Bool {
  every id: PupilId {
    (was, now) = (before.pupils[id], after.pupils[id])
    was.is_pinned == now.is_pinned and (not was.is_pinned or was.top == now.top)
  }
}

// The swap puts the empty top on one pupil, that pupil's top on a second, and so on until the last
// top lands in the empty column. Thirteen is prime, so this chain takes in the whole class wherever
// the short cut is.
pub fn chain(cuts: Cuts) -> List<PupilId> {
  claim result.size == pupil_count
  claim every id: PupilId { result.has(id) }
  claim every later in 0..pupil_count {
    every earlier in 0..later { result[earlier] != result[later] }
  }

  claim cuts.column_over(column_of(result[0]), :swapped) == empty_column
  claim every place in 1..pupil_count {
    cuts.column_over(column_of(result[place]), :swapped) == column_of(result[place - 1])
  }

  claim cuts.column_over(empty_column, :swapped) == column_of(result[pupil_count - 1])

  List.filled_by(pupil_count, place => {
    column = (empty_column - (place + 1) * cuts.split).floor_mod(column_count)
    pupil_in(column) else panic("the number of columns is prime")
  })
}
