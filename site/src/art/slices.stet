// Parts of pupils, for close-ups and diagrams.
import ../rules/body { Depth, pupil_height }
import ../rules/cuts { column_width }
import ../rules/design { Design, Pupil, highest_top }
import ../rules/joins { Join }
import ./child { Child, Seams }

// What's between two depths of a pupil, with the depth `from` at `y`. A slice from the very top
// takes the topknot with it.
pub view Slice(pupil: Pupil, from: Depth, to: Depth, y: Int, children: view()) {
  headroom = if from == 0 { highest_top } else { 0 }
  (left, height) = (-column_width / 2, to - from + headroom)

  <svg
    x={left}
    y={y - headroom}
    width={column_width}
    height={height}
    viewBox="{left} {from - headroom} {column_width} {height}"
  >
    <Child build={pupil.build} look={pupil.look}/>
    children()
  </svg>
}

// The child at a join, with the cut at y = 0.
pub view JoinedChild(design: Design, join: Join) {
  if join.upper is some(half) {
    <Slice pupil={design.pupils[half.id]} from={0} to={half.depth} y={-half.depth}>
      <Seams build={half.build} depth={half.depth}/>
    </Slice>
  }
  if join.lower is some(half) {
    <Slice pupil={design.pupils[half.id]} from={half.depth} to={pupil_height} y={0}>
      <Seams build={half.build} depth={half.depth}/>
    </Slice>
  }
}
