// Taking things back, by button or by key.
import icons { Icon }
import widgets/dialog
import widgets/shortcuts { Command }
import ./draft
import ./dragging

type Action = undo | redo | call_off

const commands = [
  Command { id: Action.undo, label: "Undo", keys: "mod+z" },
  Command { id: Action.redo, label: "Redo", keys: "mod+shift+z" },
  Command { id: Action.call_off, label: "Call off the move", keys: "escape" },
]

var listener = shortcuts.Listener()

// If the focus has gone to a field, that mustn't keep Ctrl+Z from the move in hand.
pub fn press(event: KeyEvent) {
  heard = KeyEvent { ..event, in_text_field: event.in_text_field and not dragging.is_held }
  if @listener.press(heard, commands) is some(chosen) { run(chosen) }
}

fn run(chosen: Action) {
  match chosen {
    _ if dragging.is_held => dragging.call_off_and_wait_for_pointer()
    :undo => draft.step_back()
    :redo => draft.step_forward()
    :call_off => {}
  }
}

action offer_the_sample() {
  skip if running

  is_wanted = await dialog.confirm(
    "Replace your class with the sample?",
    accept: "Replace it",
    decline: "Keep mine",
    is_destructive: true,
  )

  if is_wanted { draft.replace_with_sample() }
}

pub view UndoButtons(...div) {
  <div ...>
    <button class="small" disabled={not draft.can_undo} on.click={run(:undo)}>
      <Icon name={icons.undo_2}/>"Undo"
    </button>
    <button class="small" disabled={not draft.can_redo} on.click={run(:redo)}>
      <Icon name={icons.redo_2}/>"Redo"
    </button>
    <button
      class="small"
      disabled={draft.current == draft.sample_design}
      on.click={offer_the_sample()}
    >
      "Back to the sample"
    </button>
  </div>
}
