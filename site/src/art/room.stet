// The classroom behind the pupils. It's the same at the edge of every column, so the wall and the
// bunting meet wherever the short cut is.
import ../rules/cuts { Area, Column, column_width, picture_height }
import ../rules/design { empty_column }
import ./crayons { chalk }

pub view Backdrop(area: Area) {
  <rect x={area.x} width={area.width} height={picture_height} fill="#fbefd5"/>
  <rect x={area.x} y="2250" width={area.width} height="650" fill="#d5e5d3"/>
  <rect x={area.x} y="2230" width={area.width} height="36" fill="#b5cdb6"/>
  <rect x={area.x} y="2880" width={area.width} height={picture_height - 2880} fill="#e3c08d"/>
  <rect x={area.x} y="2850" width={area.width} height="44" fill={chalk}/>
}

pub view Bunting(column: Column) {
  is_even = column % 2 == 0

  <path
    d="M{-column_width / 2} 10Q0 90 {column_width / 2} 10"
    fill="none"
    stroke="#b99f7c"
    stroke-width="7"
  />
  <path d="M-205 26l150 22l-90 120z" fill={if is_even { "#efa898" } else { "#a9cfa8" }}/>
  <path d="M205 26l-150 22l90 120z" fill={if is_even { "#a5c4e4" } else { "#f3d483" }}/>
}

// Something for the wall above a pupil who leaves room for it.
pub view Hanging(column: Column) {
  <g
    transform="translate(0 480)"
    fill="none"
    stroke-width="12"
    stroke-linecap="round"
    stroke-linejoin="round"
  >
    if column == empty_column {
      <circle r="165" fill={chalk} stroke="#d98573" stroke-width="28"/>
      <path d="M0 -125v14M0 125v-14M125 0h-14M-125 0h14M-52 -40L0 0l72 -62" stroke="#8a6a4a"/>
    } else {
      <g transform="rotate({column * 5 % 11 - 5})">
        <rect
          x="-160"
          y="-160"
          width="320"
          height="320"
          fill="#fff"
          stroke="#e6d6b6"
          stroke-width="6"
        />
        <circle cy="-142" r="11" fill="#d98573"/>
        <Doodle number={column % 5}/>
      </g>
    }
  </g>
}

// A sun, a house, a fish, a flower or a boat.
view Doodle(number: Int) {
  match number {
    0 => <path
      d="M-45 0a45 45 0 1 0 0 -1M0 -75v-28M0 75v28M75 0h28M-75 0h-28M54 54l20 20M-54 54l-20 20M54 -54l20 -20M-54 -54l-20 -20"
      stroke="#efc04f"
    />
    1 => <path d="M-100 0l100 -90l100 90M-72 -22v122h144v-122M-20 100v-66h40v66" stroke="#e29482"/>
    2 => <path d="M-105 0q80 -105 200 45v-90q-120 150 -200 45M-56 -6h1" stroke="#efa55c"/>
    3 => <path
      d="M-50 -90l26 30l24 -36l24 36l26 -30q8 100 -50 100t-50 -100M0 10v100q10 -52 62 -62"
      stroke="#b898d2"
    />
    else => <path d="M-100 50h200l-40 52h-120zM0 50v-150l78 112h-78" stroke="#86b0dc"/>
  }
}
