// Twelve pupils on a level floor, and a thirteenth who is built from their slivers.
import ../art/picture { middle_of }
import ../art/slices { Slice }
import ../rules/body { pupil_height }
import ../rules/cuts { column_width, picture_width }
import ../rules/design { Pupil, pupil_count }
import ../rules/puzzle { Puzzle }
import ../rules/slivers { Loan, extra_height, loans }
import ../units { centimeters }

pub table Stage | label: Str {
  marked        | "Mark them"
  stacked       | "Stack them"
  closed        | "Close the gaps"
}

pub view Lending(puzzle: Puzzle, stage: Stage) {
  lent = loans(puzzle)
  stack_drop = if stage == :closed { pupil_height - extra_height(puzzle) } else { 0 }

  <svg
    class="lending diagram is-{stage.name}"
    viewBox="-30 -220 {picture_width + 60} 1860"
    role="img"
    aria-label="One sliver from each of the twelve pupils, which together make a thirteenth"
  >
    <rect x="-30" y={pupil_height} width={picture_width + 60} height="340" fill="#efd9b0"/>
    for place, loan in lent {
      <g transform="translate({middle_of(place)} 0)">
        <Lender pupil={puzzle.design.pupils[loan.id]} loan={loan} is_closed={stage == :closed}/>
        <Label name={puzzle.design.name_of(loan.id)} length={loan.sliver()}/>
      </g>
    }
    for place, loan in lent {
      x = middle_of(if stage == :marked { place } else { pupil_count })
      <g
        class="sliver"
        data-place={place}
        style.--order={place}
        style.transform="translate({x}px, {stack_drop}px)"
      >
        <rect
          x={-column_width / 2}
          y={loan.gets}
          width={column_width}
          height={loan.sliver()}
          fill={if place % 2 == 0 { "#f9c846" } else { "#fbdb84" }}
        />
        <Slice
          pupil={puzzle.design.pupils[loan.id]}
          from={loan.gets}
          to={loan.gives}
          y={loan.gets}
        />
      </g>
    }
    <g transform="translate({middle_of(pupil_count)} 0)">
      <Label name="In all" length={extra_height(puzzle)}/>
    </g>
  </svg>
}

// What a pupil has left, above and below their sliver.
view Lender(pupil: Pupil, loan: Loan, is_closed: Bool) {
  <g class="kept"><Slice pupil={pupil} from={loan.gives} to={pupil_height} y={loan.gives}/></g>
  if loan.gets > 0 {
    <g class="kept" style.transform="translateY({if is_closed { loan.sliver() } else { 0 }}px)">
      <Slice pupil={pupil} from={0} to={loan.gets} y={0}/>
    </g>
  }
}

// A size at which the name fits its column. The font is the reader's own, so these widths are
// generous. They're in hundredths of the size.
fn font_size(name: Str) -> Int {
  var width = 0
  for char in name.chars {
    width += if char is 'a'..='l' | 'n'..='v' | 'x'..='z' | ' ' { 72 } else { 125 }
  }

  room = column_width - 20
  100 * room / max(width, room)
}

view Label(name: Str, length: Int) {
  <text class="who" y={pupil_height + 140} style.font-size="{font_size(name)}px">{name}</text>
  <text class="how-much" y={pupil_height + 265}>{centimeters(length)}</text>
}
