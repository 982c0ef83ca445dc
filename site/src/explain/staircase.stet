// The puzzle with its shuffle undone, so that the swap is just a slide by one place.
import ../art/crayons { ink }
import ../art/picture { middle_of }
import ../art/slices { Slice }
import ../rules/body { pupil_height }
import ../rules/cuts { column_width, picture_width }
import ../rules/puzzle { Puzzle }
import ../rules/slivers { loans }

pub view Staircase(puzzle: Puzzle, percent_slid: Int) {
  steps = loans(puzzle)

  <svg
    class="staircase diagram"
    viewBox="0 -1480 {picture_width} 2830"
    role="img"
    aria-label="The pupils in a staircase, each a little higher across the cut than the last"
  >
    <g class="tops" transform="translate({column_width * percent_slid / 100} 0)">
      <rect y="-1480" width={picture_width - column_width} height="1480" fill="#fde3a0"/>
      for place, loan in steps {
        <g transform="translate({middle_of(place)} 0)">
          <Slice pupil={puzzle.design.pupils[loan.id]} from={0} to={loan.gives} y={-loan.gives}/>
        </g>
      }
    </g>
    for place, loan in steps {
      <g transform="translate({middle_of(place)} 0)">
        <Slice pupil={puzzle.design.pupils[loan.id]} from={loan.gives} to={pupil_height} y={0}/>
      </g>
    }
    <path d="M0 0H{picture_width}" stroke={ink} stroke-width="6" stroke-dasharray="30"/>
  </svg>
}
