// Turns the pointer and the arrow keys into moves of a handle.
import ../rules/cuts { picture_width }
import ./draft
import ./handles { Handle }

// Moves are measured from where the drag began, so that rounding doesn't build up.
data Drag { handle: Handle, pointer: Int, first_pixel: F64, first_position: Int }

var drag: Drag? = none

fn pixel_along(handle: Handle, event: PointerEvent) -> F64 {
  if handle.moves_sideways() { event.client_x } else { event.client_y }
}

// A second finger is ignored until the first lets go.
pub fn grab(handle: Handle, event: PointerEvent) {
  if event.button != 0 or (@drag is some(drag) and drag.pointer != event.id) { return }
  draft.settle()
  if handle is :pupil(id) { draft.select(id) }
  @drag = Drag {
    handle,
    pointer: event.id,
    first_pixel: pixel_along(handle, event),
    first_position: handle.position(draft.current),
  }
}

// The event has to come from an element that's as wide as the picture.
pub fn follow(event: PointerEvent) {
  held = @drag else return
  if held.pointer != event.id { return }
  pixels = pixel_along(held.handle, event) - held.first_pixel
  distance =
    (pixels * F64(picture_width) / event.width).to_int_clamped(-picture_width, picture_width)
  draft.try_out(design => held.handle.move_to(edit design, held.first_position + distance))
}

pub fn release(event: PointerEvent) {
  if @drag?.pointer != event.id { return }
  @drag = none
  draft.settle()
}

pub fn interrupt(event: PointerEvent) {
  if @drag?.pointer == event.id { cancel() }
}

// Puts back whatever is being dragged.
pub fn cancel() {
  if @drag.take() is not none { draft.abandon() }
}

pub fn nudge(handle: Handle, event: KeyEvent) {
  direction = match (event.key, handle.moves_sideways()) {
    ("ArrowUp", false) | ("ArrowLeft", true) => -1
    ("ArrowDown", false) | ("ArrowRight", true) => 1
    else => return
  }

  event.prevent_default()
  cancel()
  distance = direction * handle.step() * if event.shift { 5 } else { 1 }
  draft.change(design => handle.move_to(edit design, handle.position(design) + distance))
}
