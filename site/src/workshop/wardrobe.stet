// Names and dresses a pupil.
import ../art/child { Child }
import ../art/crayons { crayon_box }
import ../rules/design { Design, PupilId }
import ../rules/look { Crayon, Face, Hairdo, Pattern, Surface }
import ./draft

pub view Wardrobe(design: Design, id: PupilId) {
  pupil = design.pupils[id]

  <svg
    class="portrait diagram"
    viewBox="-300 -170 600 1540"
    role="img"
    aria-label="A portrait of {design.name_of(id)}"
  >
    <Child build={pupil.build} look={pupil.look}/>
  </svg>
  <div class="fields">
    <label>
      "Name"
      <input
        maxlength="10"
        value={pupil.name}
        on.input={draft.change(it => it.pupils[id].name = value)}
      />
    </label>
    <label>
      "Hairdo"
      <select
        value={pupil.look.hairdo}
        on.change={draft.change(it => it.pupils[id].look.hairdo = value)}
      >
        for choice in Hairdo.all { <option value={choice.name}>{choice.label}</option> }
      </select>
    </label>
    <label>
      "Face"
      <select
        value={pupil.look.face}
        on.change={draft.change(it => it.pupils[id].look.face = value)}
      >
        for choice in Face.all { <option value={choice.name}>{choice.label}</option> }
      </select>
    </label>
    <label>
      "Pattern"
      <select
        value={pupil.look.pattern}
        on.change={draft.change(it => it.pupils[id].look.pattern = value)}
      >
        for choice in Pattern.all { <option value={choice.name}>{choice.label}</option> }
      </select>
    </label>
    <label>
      "Class"
      <input maxlength="14" value={design.title} on.input={draft.change(it => it.title = value)}/>
    </label>
  </div>
  <div class="fields">
    for surface in Surface.all {
      <CrayonBox
        surface={surface}
        chosen={pupil.look.crayon(surface)}
        on.choose={draft.change(it => it.pupils[id].look.set_crayon(surface, value))}
      />
    }
  </div>
}

view CrayonBox(surface: Surface, chosen: Crayon, on.choose: Crayon) {
  <div class="crayons" role="radiogroup" aria-label={surface.label}>
    <span>{surface.label}</span>
    for crayon, swatch in crayon_box(surface) key crayon {
      <input
        type="radio"
        name="crayon-{surface.name}"
        aria-label="{surface.label}: {swatch.name}"
        style.background-color={swatch.color}
        checked={crayon == chosen}
        on.change={on.choose(crayon)}
      />
    }
  </div>
}
