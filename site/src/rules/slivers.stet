// Where the extra pupil comes from. Each pupil hands their top on and gets back a shorter one, and
// the difference is the sliver that they lend.
import ./body { Depth, pupil_height }
import ./cuts { columns }
import ./design { PupilId, chain, column_of, empty_column }
import ./joins { join_at }
import ./puzzle { Puzzle, scissors_miss_every_topknot }

// The sliver is the part of the pupil between these two depths.
pub data Loan { key id: PupilId, gets: Depth, gives: Depth }

pub fn Loan.sliver(self) -> Int { @gives - @gets }

pub fn Loan.height_after(self) -> Int { pupil_height - @sliver() }

// The height of the child who appears on the box.
pub fn extra_height(puzzle: Puzzle) -> Depth {
  join_at(puzzle.design, :swapped, empty_column).upper_depth()
}

pub fn loans(puzzle: Puzzle) -> List<Loan> {
  claim result.size == 12
  claim every later in 0..12 {
    every earlier in 0..later { result[earlier].id != result[later].id }
  }

  claim every loan in result { 30 <= loan.sliver() <= 180 }

  // Each sliver is that pupil's own: it ends where the long cut goes through them.
  claim every loan in result {
    puzzle.design.pupils[loan.id].top + loan.gives == puzzle.design.cuts.level
  }

  // The slivers stack up from the top of the extra pupil to the bottom, with no gap or overlap.
  claim result[0].gets == 0 and result[11].gives == extra_height(puzzle)
  claim every place in 1..12 { result[place].gets == result[place - 1].gives }

  chain(puzzle.design.cuts).map(id => loan_from(puzzle, id))
}

fn loan_from(puzzle: Puzzle, id: PupilId) -> Loan {
  claim 30 <= result.sliver() <= 180
  claim result.id == id and puzzle.design.pupils[id].top + result.gives == puzzle.design.cuts.level

  proof scissors_miss_every_topknot(puzzle, id)
  column = column_of(id)
  join = join_at(puzzle.design, :swapped, column)
  Loan { id, gets: join.upper_depth(), gives: join.lower_depth() }
}
