// The paper: two cuts, the three pieces that they make, and the two ways to lay those down.
import json { Json }

// The picture is a row of columns, each with room for one child.
pub const column_count = 13
pub const column_width = 520
pub const picture_width = column_count * column_width
pub const picture_height = 3120

pub const highest_level = 1400
pub const lowest_level = 1700

pub type Column = Int where 0 <= it < column_count
pub type Level = Int where highest_level <= it <= lowest_level
pub type Split = Int where 1 <= it < column_count

pub const columns: [Column; 13] = [0, 1, 2, 3, 4, 5, 6, 7, 8, 9, 10, 11, 12]

// The long cut goes right across the picture, `level` below its top. The short cut comes down to
// meet it, and has `split` columns on its left.
pub data Cuts is Json { level: Level, split: Split }

// The top pieces are named for where they're printed.
pub type Piece = base | left | right
pub type Arrangement = printed | swapped

pub data Area { x: Int, y: Int, width: Int, height: Int }

// The part of the picture that's on a piece. It doesn't depend on the arrangement.
pub fn Cuts.area(self, piece: Piece) -> Area {
  x = @split * column_width
  match piece {
    :base => Area { x: 0, y: @level, width: picture_width, height: picture_height - @level }
    :left => Area { x: 0, y: 0, width: x, height: @level }
    :right => Area { x, y: 0, width: picture_width - x, height: @level }
  }
}

// How far to the right a piece is slid. This is all that an arrangement does to it.
pub fn Cuts.shift(self, piece: Piece, arrangement: Arrangement) -> Int {
  match (arrangement, piece) {
    (:printed, _) | (:swapped, :base) => 0
    (:swapped, :left) => @area(:right).width
    (:swapped, :right) => -@area(:left).width
  }
}

// The piece that has the top of a printed column.
pub fn Cuts.top_piece(self, column: Column) -> Piece {
  if column < @split { :left } else { :right }
}

// The printed column whose top lies over this column of the base.
pub fn Cuts.column_over(self, column: Column, arrangement: Arrangement) -> Column {
  claim result * column_width + @shift(@top_piece(result), arrangement) == column * column_width

  match arrangement {
    :printed => column
    :swapped => (column + @split) % column_count
  }
}

// The column of the base that the top of this printed column lies on.
pub fn Cuts.column_under(self, column: Column, arrangement: Arrangement) -> Column {
  claim @column_over(result, arrangement) == column

  match arrangement {
    :printed => column
    :swapped => (column + column_count - @split) % column_count
  }
}

spec fn covers(cuts: Cuts, piece: Piece, arrangement: Arrangement, x: Int, y: Int) -> Bool {
  area = cuts.area(piece)
  left = area.x + cuts.shift(piece, arrangement)
  left <= x < left + area.width and area.y <= y < area.y + area.height
}

// Either way round, the three pieces fill the frame. There's no gap, nothing is hidden under
// another piece, and nothing hangs over the edge.
pub proof fn pieces_fill_the_frame(cuts: Cuts, arrangement: Arrangement, x: Int, y: Int) {
  spec is_in_frame = 0 <= x < picture_width and 0 <= y < picture_height
  spec layers = Piece.all.count(piece => covers(cuts, piece, arrangement, x, y))
  claim layers == if is_in_frame { 1 } else { 0 }
}
