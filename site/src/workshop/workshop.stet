// The screen where a maker builds their own puzzle.
import browser
import ./board { Board }
import ./commands { UndoButtons }
import ./draft
import ./dragging
import ./inspector { Inspector }
import ./report { Report }

pub view Workshop() {
  // A button that's let go in another window is never reported.
  task drop_when_away {
    loop {
      await Window.wait_for(["blur"])
      dragging.cancel()
    }
  }

  <section class="workshop" style.min-height="{dragging.least_height}px" on.mount={hear_pointers()}>
    <div class="boards mat">
      <UndoButtons class="undo-buttons"/>
      <Board design={draft.current} arrangement={:printed}/>
      <Board design={draft.current} arrangement={:swapped}/>
      <p>
        "Drag a pupil up or down in either picture, or drag the scissors to move a cut. The arrow keys work too: left and right pick a pupil."
      </p>
    </div>
    <Report class="last-if-stacked" design={draft.current}/>
    <Inspector design={draft.current} id={draft.selected}/>
  </section>
}

// The window hears these, since a second finger may land anywhere, and a slider may have been
// replaced while it was held. It hears a press last, so even a hold that has just begun gives way.
fn hear_pointers() {
  window.on_pointerdown(event => {
    if event.pointer_type == "touch" and not event.is_primary { dragging.give_way_to_a_pinch() }
  })

  window.on_pointerup(event => dragging.release(event.pointer_id))
  window.on_pointercancel(event => dragging.interrupt(event.pointer_id))
}
