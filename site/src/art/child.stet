// A whole cartoon pupil, with the origin at the middle of the top of the head.
import ../rules/body { Build, Depth, Part }
import ../rules/look { Look, Pattern }
import ./crayons { chalk, color_of, ink }
import ./head { Head }
import ./outline { outline, strip }

pub view Child(build: Build, look: Look) {
  <g stroke={ink} stroke-width="9" stroke-linejoin="round" stroke-linecap="round">
    for side in [1, -1] {
      <g transform="scale({side} 1)">
        <polygon data-part="legs" points={outline(build, :legs)} fill={color_of(look, :trousers)}/>
        <polygon
          points={strip(build, :legs, 1200, Part.legs.bottom)}
          fill={color_of(look, :shoes)}
        />
        <path d="M46 1226h32m-32 18h32" stroke-width="6"/>
        <polygon points={strip(build, :legs, 1274, Part.legs.bottom)} fill={chalk}/>
        <polygon data-part="arms" points={outline(build, :arms)} fill={color_of(look, :sweater)}/>
        <polygon points={strip(build, :arms, 770, Part.arms.bottom)} fill={color_of(look, :skin)}/>
      </g>
    }
    <polygon points={outline(build, :body)} fill={color_of(look, :sweater)} stroke="none"/>
    <Knitting pattern={look.pattern} width={build.width(:body)}/>
    <polygon data-part="body" points={outline(build, :body)} fill="none"/>
    <path d="M0 440q-22 62 -70 24l-4 -24h148l-4 24q-48 38 -70 -24z" fill={chalk} stroke-width="7"/>
    <Head build={build} look={look}/>
  </g>
}

// Where a part can start or end at the cut, it's given a line there, which passes for a hair band,
// a yoke or a hem. That closes its outline once the pieces are swapped. A line would spoil a face,
// so a chin makes do with the yoke that it lands on.
pub view Seams(build: Build, depth: Depth) {
  for part in Part.all if part.is_cut_at(depth) {
    is_start = part.can_start_at(depth)
    if is_start or (part.can_end_at(depth) and part != :head) {
      span = build.span_at(part, depth)
      (left, right) = (span.left / 2, span.right / 2)
      y = if is_start { depth + 4 } else { depth - 4 }
      <path d="M{left} {y}H{right}M{-left} {y}H{-right}" stroke={ink} stroke-width="8"/>
    }
  }
}

// A pattern repeats down the sweater, so that a missing row isn't noticed.
view Knitting(pattern: Pattern, width: Int) {
  <g fill="none" stroke={chalk} stroke-opacity="0.85">
    for y in [545, 655, 765] {
      match pattern {
        :plain => {}
        :stripes => <path d="M{-width / 2} {y}h{width}" stroke-width="36" stroke-linecap="butt"/>
        :buttons => <path d="M0 {y}h1" stroke-width="32"/>
        :spots => <path d="M-72 {y - 18}h1m71 0h1m71 0h1M-36 {y + 34}h1m71 0h1" stroke-width="22"/>
        :zigzag => <path
          d="M-96 {y + 14}l32 -28l32 28l32 -28l32 28l32 -28l32 28"
          stroke-width="13"
        />
      }
    }
  </g>
}
