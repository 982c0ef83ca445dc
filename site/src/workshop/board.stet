// One arrangement of the draft, with handles laid over it.
import icons { Icon }
import ../art/picture { Pieces }
import ../head_numbers { HeadNumbers }
import ../rules/body { pupil_height }
import ../rules/cuts {
  Arrangement, Column, Cuts, column_count, column_width, highest_level, lowest_level,
  picture_height, picture_width,
}
import ../rules/design { Design, PupilId, column_of, height_step, pupil_count }
import ../rules/joins { head_count }
import ../units { centimeters }
import ./band { stretches_of }
import ./dragging
import ./findings { findings_in }
import ./handles { Handle }
import ./picking
import ./report { FaultSign }

fn percent_across(x: Int) -> F64 { 100.0 * F64(x) / F64(picture_width) }
fn percent_down(y: Int) -> F64 { 100.0 * F64(y) / F64(picture_height) }

pub view Board(design: Design, arrangement: Arrangement) {
  caption = if arrangement == :printed { "As printed" } else { "Swapped" }

  <figure class="board-{arrangement.name}">
    <figcaption>
      <h2>{caption}</h2><b>{head_count(design, arrangement).with_noun("head")}</b>
    </figcaption>
    <div class="board" on.pointermove={dragging.follow(event)}>
      <svg
        class="picture"
        viewBox="0 0 {picture_width} {picture_height}"
        role="img"
        aria-label="The class, {arrangement.name}"
      >
        <Pieces design={design} arrangement={arrangement}/>
      </svg>
      if arrangement == :printed { <Band design={design} id={picking.picked}/> }
      <CutLines cuts={design.cuts} arrangement={arrangement}/>
      for id in 0..pupil_count {
        match arrangement {
          :printed => <WholePupil design={design} id={id}/>
          :swapped => <PartedPupil design={design} id={id}/>
        }
      }
      if arrangement == :swapped { <FaultRings design={design}/> }
    </div>
    <HeadNumbers design={design} arrangement={arrangement}/>
  </figure>
}

// The empty handler makes the pointer stay with this element. Its moves bubble up to the board.
view Grip(handle: Handle, picture: Arrangement, children: view(), ...div) {
  <div
    ...
    class="grip"
    on.pointerdown={dragging.grab(handle, picture, event)}
    on.pointermove={}
    on.keydown={dragging.nudge(handle, event)}
  >
    children()
  </div>
}

view PupilGrip(
  pupil: PupilId,
  picture: Arrangement,
  column: Column,
  top: Int,
  height: Int,
  is_pinned: Bool,
  children: view(),
  ...div,
) {
  <Grip
    ...
    handle={:pupil(pupil)}
    picture={picture}
    class="pupil-grip"
    class.picked={picking.picked == pupil}
    class.pinned={is_pinned}
    on.mousedown={picking.hear_mouse_down(pupil, event)}
    style.left="{percent_across(column * column_width)}%"
    style.top="{percent_down(top)}%"
    style.height="{percent_down(height)}%"
  >
    if is_pinned and height > 0 { <span class="pin"><Icon name={icons.pin}/></span> }
    children()
  </Grip>
}

// Of a pupil's three grips, only this one takes the focus.
view WholePupil(design: Design, id: PupilId) {
  <PupilGrip
    pupil={id}
    picture={:printed}
    id={Handle.pupil(id).element_id()}
    column={column_of(id)}
    top={design.pupils[id].top}
    height={pupil_height}
    is_pinned={design.pupils[id].is_pinned}
    role="slider"
    tabindex={picking.tab_index(id)}
    aria-label={design.name_of(id)}
    aria-orientation="vertical"
    aria-readonly={design.pupils[id].is_pinned}
    aria-valuemin="0"
    aria-valuemax={pupil_height}
    aria-valuenow={design.depth(id)}
    aria-valuetext="{centimeters(design.depth(id))} above the cut"
    on.focus={picking.pick(id)}
    on.keydown.left.prevent={picking.focus_neighbor(id, -1)}
    on.keydown.right.prevent={picking.focus_neighbor(id, 1)}
  >
    <span class="name-tag">{design.name_of(id)}</span>
  </PupilGrip>
}

// In the swapped picture a pupil is in two places, and either half can be dragged.
view PartedPupil(design: Design, id: PupilId) {
  (top, depth) = (design.pupils[id].top, design.depth(id))

  <PupilGrip
    pupil={id}
    picture={:swapped}
    data-upper={id}
    column={design.cuts.column_under(column_of(id), :swapped)}
    top={top}
    height={depth}
    is_pinned={design.pupils[id].is_pinned}
  />
  <PupilGrip
    pupil={id}
    picture={:swapped}
    data-lower={id}
    column={column_of(id)}
    top={top + depth}
    height={pupil_height - depth}
    is_pinned={design.pupils[id].is_pinned}
  />
}

// Shades where the top of a pupil's head may go. Each height gets the centimeter that's round it.
view Band(design: Design, id: PupilId) {
  for stretch in stretches_of(design, id) {
    <div
      class="band"
      style.left="{percent_across(column_of(id) * column_width)}%"
      style.top="{percent_down(design.cuts.level - stretch.greatest - height_step / 2)}%"
      style.height="{percent_down(stretch.greatest - stretch.least + height_step)}%"
    ></div>
  }
}

view FaultRings(design: Design) {
  for finding in findings_in(design) {
    left = percent_across(finding.column * column_width)
    <div
      class="fault-ring"
      class.is-width={finding.is_only_width}
      data-column={finding.column}
      style.left="{left}%"
      style.top="{percent_down(design.cuts.level)}%"
    ></div>
    <div class="fault-foot" style.left="{left}%">
      <FaultSign is_only_width={finding.is_only_width}/>
    </div>
  }
}

view CutLines(cuts: Cuts, arrangement: Arrangement) {
  first_piece = cuts.area(if arrangement == :printed { :left } else { :right })

  <div class="long-cut" style.top="{percent_down(cuts.level)}%">
    if arrangement == :printed {
      <Scissors
        handle={:long_cut}
        aria-label="The long cut"
        aria-orientation="vertical"
        aria-valuemin={picture_height - lowest_level}
        aria-valuemax={picture_height - highest_level}
        aria-valuenow={picture_height - cuts.level}
        aria-valuetext="{centimeters(picture_height - cuts.level)} high"
      />
    }
  </div>
  <div
    class="short-cut"
    style.left="{percent_across(first_piece.width)}%"
    style.height="{percent_down(cuts.level)}%"
  >
    if arrangement == :printed {
      <Scissors
        handle={:short_cut}
        aria-label="The short cut"
        aria-valuemin="1"
        aria-valuemax={column_count - 1}
        aria-valuenow={cuts.split}
      />
    }
  </div>
}

view Scissors(handle: Handle, ...div) {
  <Grip
    ...
    handle={handle}
    picture={:printed}
    id={handle.element_id()}
    class="scissors"
    role="slider"
    tabindex="0"
  >
    <Icon name={icons.scissors}/>
  </Grip>
}
