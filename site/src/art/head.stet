// A pupil's head, with the origin at the middle of its top.
import ../rules/body { Build }
import ../rules/look { Face, Look }
import ./crayons { chalk, color_of, ink }
import ./outline { outline, strip }

pub view Head(build: Build, look: Look) {
  skin = color_of(look, :skin)

  <Topknot look={look}/>
  for side in [1, -1] {
    <polygon
      data-part="ears"
      transform="scale({side} 1)"
      points={outline(build, :ears)}
      fill={skin}
    />
  }
  <polygon points={outline(build, :head)} fill={skin} stroke="none"/>
  <Features face={look.face}/>
  <Hair build={build} look={look}/>
  <polygon data-part="head" points={outline(build, :head)} fill="none"/>
}

// Whatever sticks up from the head. It has to stay from 15 cm above the top of the head to 3 cm
// below, which is the room that scissors_miss_every_topknot proves. head.tests measures it.
view Topknot(look: Look) {
  <g fill={color_of(look, :hair)}>
    match look.hairdo {
      :fringe => <path d="M0 5q-4 -48 -40 -58M4 5q12 -40 48 -42" fill="none"/>
      :parting => <path d="M-70 20q0 -80 110 -66q-22 12 -20 26q34 -14 62 4q-20 10 -22 36z"/>
      :curls => <path d="M-106 24a36 36 0 1 1 40 -54a37 37 0 0 1 66 -18a37 37 0 0 1 66 18a36 36 0 1 1 40 54z"/>
      :spikes => <path d="M-85 24l-14 -68l48 32l14 -62l38 54l42 -58l10 66l48 -34l-16 70z"/>
      :bun => <circle cy="-40" r="62"/>
      :puffs => for x in [-78, 78] { <circle cx={x} cy="-40" r="64"/> }
      :bow => <g fill="#f08bab">
        <path d="M0 -22l-92 -62q-26 50 0 96zl92 -62q26 50 0 96z"/>
        <circle cy="-22" r="22"/>
      </g>
      :bobble_hat => <circle cy="-38" r="48" fill={chalk}/>
      :crown => <path d="M-78 24l-16 -112l52 44l42 -62l42 62l52 -44l-16 112z" fill="#f6c944"/>
    }
  </g>
}

view Hair(build: Build, look: Look) {
  color: Literal = if look.hairdo == :bobble_hat { "#d8402f" } else { color_of(look, :hair) }

  <g fill={color} stroke="none">
    <polygon points={strip(build, :head, 0, 146)}/>

    // Each hairline is drawn 200 wide, and stretched to fit the head.
    <g transform="translate(0 -20) scale({F64(build.width(:head)) / 200.0} 1)">
      match look.hairdo {
        :fringe | :bow => <path d="M-100 160v90q14 -14 16 -48h46l4 -26l5 26h113q2 34 16 48v-90z"/>
        :parting
          | :crown => <path d="M-100 160v90q10 -16 14 -40q90 4 134 -44q18 36 38 42q4 26 14 42v-90z"/>
        :curls => <path d="M-100 160v84q22 -4 22 -48q22 22 40 -12q20 32 38 0q18 32 38 0q18 34 40 12q0 44 22 48v-84z"/>
        :spikes => <path d="M-100 160v88l16 -66l20 22l16 -30l22 30l18 -30l22 30l18 -30l24 30l24 -24l20 68v-88z"/>
        :bun
          | :puffs => <path d="M-100 160v90q16 -56 56 -60q30 -4 44 -24q14 20 44 24q40 4 56 60v-90z"/>
        :bobble_hat => {
          <path d="M-100 190v60l18 -50h164l18 50v-60z" fill={color_of(look, :hair)}/>
          <path d="M-100 164h200v40h-200z" fill={chalk}/>
          <path d="M-100 166h200m0 38h-200" stroke={ink} stroke-width="7"/>
        }
      }
    </g>
  </g>
}

view Features(face: Face) {
  <g stroke="none">
    for side in [1, -1] {
      <g transform="scale({side} 1)">
        <path d="M50 206q18 -12 36 0" fill="none" stroke={ink} stroke-width="7"/>
        <ellipse cx="88" cy="325" rx="26" ry="19" fill="#f0604d" opacity="0.3"/>
        if face == :wink and side == 1 {
          <path d="M88 238l-40 18l40 18" fill="none" stroke={ink}/>
        } else {
          <ellipse cx="68" cy="256" rx="17" ry="27" fill={ink}/>
          <circle cx={68 + 5 * side} cy="244" r="6" fill={chalk}/>
        }
        if face == :freckles { <path d="M74 316h1m22 -6h1m-8 24h1" stroke="#a8582f"/> }
        if face == :glasses {
          <circle
            cx="68"
            cy="256"
            r="48"
            fill="#fff"
            fill-opacity="0.22"
            stroke={ink}
            stroke-width="8"
          />
          <path d="M0 248h20" stroke={ink} stroke-width="8"/>
        }
      </g>
    }
  </g>
  <path d="M-14 310q14 16 28 0" fill="none" stroke-width="7"/>
  <path d="M-42 350h84q-4 60 -42 60t-42 -60z" fill="#7c2528" stroke-width="7"/>
  <path d="M-22 399q22 -22 44 0q-22 12 -44 0z" fill="#f0857a" stroke="none"/>
  <path
    d={
      if face == :gap_tooth {
        "M-34 354h26v13h-22zm42 0h26l-4 13h-22z"
      } else {
        "M-34 354h68l-4 11h-60z"
      }
    }
    fill={chalk}
    stroke="none"
  />
}
