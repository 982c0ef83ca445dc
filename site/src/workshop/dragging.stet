// Turns the pointer and the arrow keys into moves of a handle, and keeps track of the move in hand.
import browser
import page
import ../rules/cuts { Arrangement, picture_width }
import ./draft
import ./handles { Handle }
import ./picking

// Moves are measured from where the drag began, so that rounding doesn't build up.
data Drag { handle: Handle, picture: Arrangement, first_point: F64, first_position: Int }

// A finger or a pen slips as it taps. So it only drags once it has been further than this from
// where it came down. The hundredth allows for the browser's rounding of those two points.
const tap_pixels = 8.01

// The point of the window where a finger or a pen came down, and the drag that it may turn into.
data Tap { x: F64, y: F64, drag: Drag }

type Move = tap(Tap) | drag(Drag) | slide(slider_id: Text) | called_off

// It lasts from a pointer's press until that pointer lets go.
data Hold { pointer: Int, is_finger: Bool, move: Move, workshop_height: F64 }

var hold: Hold? = none
pub live is_held = @hold is not none

// If the workshop shrank with its list of bad joins, the page could scroll under the pointer, and
// so drag whatever is held. It keeps at least this many pixels until the pointer lets go.
pub live least_height = @hold?.workshop_height else 0.0

// A slider has this as its key, since the browser only stops sliding one that's been replaced.
pub var slides_called_off = 0

// How many millimeters down or across a picture the pointer is. The picture is measured each time,
// since the page may have scrolled.
fn pointer_in(handle: Handle, picture: Arrangement, event: PointerEvent) -> F64 {
  board = page.rect(".board-{picture.name} .board") else panic("a handle is on its board")
  pixels = if handle.moves_sideways() { event.client_x - board.x } else { event.client_y - board.y }
  pixels * F64(picture_width) / board.width
}

fn is_held_by(pointer: Int) -> Bool { @hold?.pointer == pointer }

// A second pointer takes hold of nothing until the first lets go.
fn may_take_hold(event: PointerEvent) -> Bool {
  event.button == 0 and (@hold is none or is_held_by(event.id))
}

fn start_move(event: PointerEvent, take move: Move) {
  workshop = page.rect(".workshop") else panic("whatever can be held is in the workshop")
  @hold = Hold { pointer: event.id, is_finger: event.touch, move, workshop_height: workshop.height }
}

pub fn grab(handle: Handle, picture: Arrangement, event: PointerEvent) {
  if not may_take_hold(event) { return }
  draft.keep_trial()
  picking.hear_grab(handle, event)
  drag = Drag {
    handle,
    picture,
    first_point: pointer_in(handle, picture, event),
    first_position: handle.position(draft.current),
  }

  if event.touch or event.pen {
    start_move(event, :tap(Tap { x: event.client_x, y: event.client_y, drag }))
  } else {
    start_move(event, :drag(drag))
  }
}

// The browser moves a slider itself.
pub fn grab_slider(id: Str, event: PointerEvent) {
  if not may_take_hold(event) { return }
  draft.keep_trial()
  start_move(event, :slide(id))
}

pub fn follow(event: PointerEvent) {
  in_hand = copy @hold else return
  if in_hand.pointer != event.id { return }
  match in_hand.move {
    :tap(tap) if tap.becomes_a_drag(event) => {
      @hold = Hold { ..in_hand, move: :drag(tap.drag) }
      tap.drag.follow(event)
    }
    :drag(drag) => drag.follow(event)
    :tap(_) | :slide(_) | :called_off => {}
  }
}

fn Tap.becomes_a_drag(self, event: PointerEvent) -> Bool {
  (event.client_x - @x).hypot(event.client_y - @y) > tap_pixels
}

fn Drag.follow(self, event: PointerEvent) {
  point = pointer_in(@handle, @picture, event)
  distance = (point - @first_point).to_int_clamped(-picture_width, picture_width)
  draft.try_out(design => @handle.move_to(edit design, @first_position + distance))
}

// A move ends in one of three ways, and this is the only one that keeps it.
fn keep_and_forget_pointer() {
  @hold = none
  draft.keep_trial()
}

// Puts back the move in hand. The page then acts as if no pointer were down, even if one still is.
pub fn call_off_and_forget_pointer() {
  ended = @hold.take() else return
  if ended.move is :slide(_) { @slides_called_off += 1 }
  draft.discard_trial()
}

// Puts back the move in hand, but still counts its pointer as down. Until that lets go, it moves
// nothing, no other pointer takes hold, and Undo and Redo do nothing.
pub fn call_off_and_wait_for_pointer() {
  ended = copy @hold else return
  call_off_and_forget_pointer()
  @hold = Hold { ..ended, move: :called_off }
  if ended.move is :slide(id) { Window.focus(id) }
}

// The window hears these, since a second finger may land anywhere, and a slider may have been
// replaced while it was held. It hears a press last, so even a hold that has just begun gives way.
pub fn hear_pointers() {
  window.on_pointerup(event => if is_held_by(event.pointer_id) { keep_and_forget_pointer() })
  window.on_pointercancel(event => {
    if is_held_by(event.pointer_id) { call_off_and_forget_pointer() }
  })

  // Two fingers are a pinch, so neither drags. The browser doesn't always say when it starts to
  // zoom.
  window.on_pointerdown(event => {
    is_second_finger = event.pointer_type == "touch" and not event.is_primary
    if is_second_finger and a_finger_holds_a_handle() { call_off_and_wait_for_pointer() }
  })
}

fn a_finger_holds_a_handle() -> Bool {
  @hold is some(hold) and hold.is_finger and hold.move is :tap(_) | :drag(_)
}

pub fn nudge(handle: Handle, event: KeyEvent) {
  direction = match (event.key, handle.moves_sideways()) {
    ("ArrowUp", false) | ("ArrowLeft", true) => -1
    ("ArrowDown", false) | ("ArrowRight", true) => 1
    else => return
  }

  event.prevent_default()
  call_off_and_forget_pointer()
  distance = direction * handle.step() * if event.shift { 5 } else { 1 }
  draft.change(design => handle.move_to(edit design, handle.position(design) + distance))
}
