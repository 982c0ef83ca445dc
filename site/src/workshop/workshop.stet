// The screen where a maker builds their own puzzle.
import ./board { Board }
import ./commands { UndoButtons }
import ./draft
import ./dragging
import ./inspector { Inspector }
import ./picking
import ./report { Report }

pub view Workshop() {
  // A button that's let go in another window is never reported.
  task call_off_when_away {
    loop {
      await Window.wait_for(["blur"])
      dragging.call_off_and_forget_pointer()
    }
  }

  <section
    class="workshop"
    style.min-height="{dragging.least_height}px"
    on.mount={dragging.hear_pointers()}
  >
    <div class="boards mat">
      <UndoButtons class="undo-buttons"/>
      <Board design={draft.current} arrangement={:printed}/>
      <Board design={draft.current} arrangement={:swapped}/>
      <p>
        "Drag a pupil up or down in either picture, or drag the scissors to move a cut. The arrow keys work too: left and right pick a pupil."
      </p>
    </div>
    <Report class="last-if-stacked" design={draft.current}/>
    <Inspector design={draft.current} id={picking.picked}/>
  </section>
}
