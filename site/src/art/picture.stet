// The class picture, as three pieces of paper.
import ../rules/body { Depth, pupil_height }
import ../rules/cuts { Arrangement, Column, Piece, column_width, columns }
import ../rules/design { Design, Pupil, pupil_in }
import ./child { Child, Seams }
import ./crayons { ink }
import ./room { Backdrop, Bunting, Hanging }
import ./stands { Stand, VaultingBox }

pub fn middle_of(column: Int) -> Int { column * column_width + column_width / 2 }

// The arrangement only slides each piece. PieceOfPaper isn't told it, and so can't draw anything
// differently.
pub view Pieces(design: Design, arrangement: Arrangement) {
  for piece in [Piece.base, :right, :left] {
    <g
      class="piece piece-{piece.name}"
      style.transform="translateX({design.cuts.shift(piece, arrangement)}px)"
    >
      <g class="paper"><PieceOfPaper design={design} piece={piece}/></g>
    </g>
  }
}

// The inner <svg> is the scissors: it cuts off whatever is drawn outside the piece.
view PieceOfPaper(design: Design, piece: Piece) {
  area = design.cuts.area(piece)

  <svg
    x={area.x}
    y={area.y}
    width={area.width}
    height={area.height}
    viewBox="{area.x} {area.y} {area.width} {area.height}"
    font-family="Georgia, serif"
    aria-hidden="true"
  >
    <Backdrop area={area}/>
    for column in columns if area.x <= middle_of(column) < area.x + area.width {
      <g transform="translate({middle_of(column)} 0)">
        <Bunting column={column}/>
        if pupil_in(column) is some(id) {
          <Posed pupil={design.pupils[id]} column={column} depth={design.depth(id)}/>
        } else {
          <Hanging column={column}/>
          <VaultingBox top={design.cuts.level} title={design.title}/>
        }
      </g>
    }
  </svg>
  <rect
    x={area.x}
    y={area.y}
    width={area.width}
    height={area.height}
    fill="none"
    stroke={ink}
    stroke-opacity="0.3"
    stroke-width="5"
  />
}

view Posed(pupil: Pupil, column: Column, depth: Depth) {
  if pupil.top >= 850 { <Hanging column={column}/> }
  <Stand column={column} top={pupil.top + pupil_height}/>
  <g data-column={column} transform="translate(0 {pupil.top})">
    <Child build={pupil.build} look={pupil.look}/>
    <Seams build={pupil.build} depth={depth}/>
  </g>
}
