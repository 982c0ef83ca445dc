// What the pupils stand on. Each reaches from `top` down to the floor, and is centered on x = 0.
import ../rules/cuts { Column }
import ./crayons { chalk }

const floor = 3010
const wood: Literal = "#dcae72"
const edge: Literal = "#8a6a4a"

table faded_color(index: Int) -> Literal {
  0    => "#dc9a88"
  1    => "#9dbbd6"
  2    => "#ecd28a"
  3    => "#a5c5a2"
  else => "#c0a9cf"
}

pub view Stand(column: Column, top: Int) {
  <g stroke={edge} stroke-width="8" stroke-linejoin="round" stroke-linecap="round">
    if floor - top < 220 or column % 3 == 0 {
      <Books top={top} seed={column}/>
    } else if column % 3 == 1 {
      <Stool top={top}/>
    } else {
      <Blocks top={top} seed={column}/>
    }
  </g>
}

// Divides a stand into layers of about this thickness, and gives the top and height of each.
fn layers(top: Int, thickness: Int) -> List<(Int, Int)> {
  count = max((floor - top + thickness / 2) / thickness, 1)
  height = (floor - top) / count
  List.filled_by(count, index => (top + index * height, height))
}

view Books(top: Int, seed: Int) {
  for index, (y, height) in layers(top, 105) key index {
    left = -200 + (index * 37 + seed * 11) % 50
    <rect
      x={left}
      y={y}
      width="350"
      height={height}
      rx="14"
      fill={faded_color((index * 2 + seed) % 5)}
    />
    <path d="M{left + 110} {y + height / 2}h130" stroke={chalk} stroke-width="16"/>
  }
}

view Blocks(top: Int, seed: Int) {
  for index, (y, height) in layers(top, 310) key index {
    middle = (index * 23 + seed * 7) % 30 - 15
    letter = (index + 2 * seed) % 26
    <rect
      x={middle - 160}
      y={y}
      width="320"
      height={height}
      rx="24"
      fill={faded_color((index + seed) % 5)}
    />
    <text
      x={middle}
      y={y + height / 2 + 62}
      text-anchor="middle"
      font-size="180"
      font-weight="700"
      fill={chalk}
      stroke="none"
    >
      {"ABCDEFGHIJKLMNOPQRSTUVWXYZ"[letter..letter + 1]}
    </text>
  }
}

view Stool(top: Int) {
  <g fill={wood}>
    for index, (y, height) in layers(top, 280) key index {
      <rect x="-125" y={y + height * 2 / 3} width="250" height="30"/>
    }
    for side in [1, -1] {
      <path transform="scale({side} 1)" d="M95 {top}h42L165 {floor}h-42z"/>
    }
    <rect x="-175" y={top} width="350" height="52" rx="22"/>
  </g>
}

// The gym's vaulting box waits in the empty column, with the class's name on a slate.
pub view VaultingBox(top: Int, title: Str) {
  <g stroke={edge} stroke-width="8" stroke-linejoin="round">
    for index, (y, height) in layers(top, 240) key index {
      half = 175 + 10 * index
      <path
        d="M{-half} {y}H{half}l10 {height}H{-half - 10}z"
        fill={if index == 0 { "#b9805a" } else { wood }}
      />
      <rect x="-50" y={y + height - 60} width="100" height="30" rx="15" fill={edge}/>
    }
    <rect x="-235" y={top + 380} width="470" height="270" rx="18" fill="#35504a" stroke-width="18"/>
  </g>

  size = min(620 / max(title.char_count(), 1), 110)

  <text
    y={top + 515 + size / 3}
    text-anchor="middle"
    font-size={size}
    textLength={if title.char_count() > 4 { 400 }}
    lengthAdjust="spacingAndGlyphs"
    font-weight="700"
    fill={chalk}
  >
    {title}
  </text>
}
