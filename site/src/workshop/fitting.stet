// A close look at one pupil's two joins, with sliders for fine work.
import ../art/crayons { ink }
import ../art/picture { middle_of }
import ../art/slices { JoinedChild }
import ../rules/body { Part }
import ../rules/cuts { column_width }
import ../rules/design { Design, PupilId, column_of, height_step }
import ../rules/joins { Half, Join, join_at }
import ../rules/pins { can_finish }
import ../rules/solver { use_suggested_height }
import ../units { centimeters }
import ./band { band_in_words }
import ./draft
import ./dragging

pub view Fitting(design: Design, id: PupilId) {
  (level, is_pinned) = (design.cuts.level, design.pupils[id].is_pinned)

  <CloseUp design={design} id={id}/>
  <div class="sliders">
    <Slider
      id="depth"
      label="Above the cut"
      length={design.depth(id)}
      least={design.least_depth()}
      most={design.greatest_depth()}
      step={height_step}
      disabled={is_pinned}
      on.slide={draft.try_out(it => it.move_pupil(id, level - value))}
    />
    for part in Part.all if part != :ears {
      <Slider
        id="width-of-{part.name}"
        label="Width of {part.name}"
        length={design.pupils[id].build.width(part)}
        least={part.narrowest()}
        most={part.widest()}
        on.slide={draft.try_out(it => it.pupils[id].build.set_width(part, value))}
      />
    }
    <p class="band-words">{band_in_words(design, id)}</p>
    <div class="row">
      <label>
        <input
          type="checkbox"
          checked={is_pinned}
          on.change={draft.change(it => it.pupils[id].is_pinned = checked)}
        />
        "Pin this height"
      </label>
      <button
        class="small"
        disabled={is_pinned or not can_finish(design)}
        on.click={draft.change(it => use_suggested_height(edit it, id))}
      >
        "Use the suggested height"
      </button>
    </div>
  </div>
}

// A pointer's slide is kept when the pointer lets go, and a key's at once.
view Slider(
  id: HtmlName,
  label: Str,
  length: Int,
  least: Int,
  most: Int,
  step: Int = 1,
  disabled: Bool = false,
  on.slide: Int,
) {
  <label class="slider">
    <span>{label}</span>
    <input
      type="range"
      id={id}
      key={dragging.slides_called_off}
      aria-label={label}
      aria-valuetext={centimeters(length)}
      min={least}
      max={most}
      step={step}
      disabled={disabled}
      value={length}
      on.input={on.slide(value)}
      on.change={if not dragging.is_held { draft.keep_trial() }}
      on.pointerdown={dragging.grab_slider(id, event)}
    />
    <span class="length">{centimeters(length)}</span>
  </label>
}

view CloseUp(design: Design, id: PupilId) {
  home = column_of(id)
  shown = [
    join_at(design, :swapped, home),
    join_at(design, :printed, home),
    join_at(design, :swapped, design.cuts.column_under(home, :swapped)),
  ]

  <figure class="close-up">
    <svg
      class="diagram"
      viewBox="0 -560 {3 * column_width} 1060"
      role="img"
      aria-label="The joins, close up"
    >
      <path d="M0 0H{3 * column_width}" stroke={ink} stroke-width="4" stroke-dasharray="16"/>
      for index, join in shown key index {
        <g data-join={index} transform="translate({middle_of(index)} 0)">
          <JoinedChild design={design} join={join}/>
          for part in Part.all if join.part_fault(part) is not none {
            <RawEdge side={join.upper} part={part} y={-9}/>
            <RawEdge side={join.lower} part={part} y={9}/>
          }
        </g>
      }
    </svg>
    <figcaption>
      <span>"Under {shown[0].upper.map(half => design.name_of(half.id)) else "nobody"}"</span>
      <span>"As printed"</span>
      <span>"On {shown[2].lower.map(half => design.name_of(half.id)) else "the box"}"</span>
    </figcaption>
  </figure>
}

// Marks the cut edge of a part that doesn't fit.
view RawEdge(side: Half?, part: Part, y: Int) {
  half = side else return

  if part.is_cut_at(half.depth) {
    span = half.build.span_at(part, half.depth)
    (left, right) = (span.left / 2, span.right / 2)
    <path class="raw-edge" d="M{left} {y}H{right}M{-left} {y}H{-right}"/>
  }
}
