// Has the picked pupil trade places with another.
import ../rules/design { Design, PupilId, pupil_count }
import ../rules/trade { can_trade, traded }
import ./draft
import ./dragging
import ./picking

pub view Trading(design: Design, id: PupilId) {
  var chosen: PupilId = 0

  // Nobody is in their own list, so if the chosen pupil is picked, it shows its first.
  live partner: PupilId = if @chosen != id { @chosen } else if id == 0 { 1 } else { 0 }

  fn trade() {
    // A pointer holds a place, and would go on to drag whoever came to stand there.
    dragging.call_off_and_wait_for_pointer()
    other = @partner
    @chosen = id
    trade_the_picked_pupil_with(other)
  }

  <div class="trading row">
    <label>
      "Trade places with"
      <select value={@partner} on.change={@chosen = value}>
        for other in 0..pupil_count if other != id {
          <option value={other}>"{other + 1}. {design.name_of(other)}"</option>
        }
      </select>
    </label>
    <button disabled={not can_trade(design, id, @partner)} on.click={trade()}>"Trade"</button>
    <p role="status">{pins_in_the_way(design, id, @partner)}</p>
  </div>
}

// They're still picked afterward, in their new place.
fn trade_the_picked_pupil_with(other: PupilId) {
  one = picking.picked
  if not can_trade(draft.current, one, other) { return }
  draft.change(design => design = traded(design, one, other))
  picking.pick(other)
}

fn pins_in_the_way(design: Design, one: PupilId, other: PupilId) -> Text {
  names = [one, other].filter(id => design.pupils[id].is_pinned).map(id => design.name_of(id))
  if names.is_empty() { return "" }
  "{names.join(" and ")} can't trade places while pinned."
}
