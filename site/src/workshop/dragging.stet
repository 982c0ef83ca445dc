// Turns the pointer and the arrow keys into moves of a handle, and keeps track of the move in hand.
import browser
import page
import ../rules/cuts { Arrangement, picture_width }
import ./draft
import ./handles { Handle }

// Moves are measured from where the drag began, so that rounding doesn't build up.
data Drag { handle: Handle, picture: Arrangement, first_point: F64, first_position: Int }

// A finger or a pen slips as it taps. So it only drags once it has been further than this from
// where it came down. The hundredth allows for the browser's rounding of those two points.
const tap_pixels = 8.01

// A tap has the point of the window where it came down, and the drag that it may turn into.
type Move = tap(x: F64, y: F64, drag: Drag) | drag(Drag) | slide(slider_id: Text) | called_off

// It lasts from a pointer's press until that pointer lets go.
data Hold { pointer: Int, is_finger: Bool, move: Move, workshop_height: F64 }

var hold: Hold? = none
pub live is_held = @hold is not none

// If the workshop shrank with its list of bad joins, the page could scroll under the pointer, and
// so drag whatever is held. It keeps at least this many pixels until the pointer lets go.
pub live least_height = @hold?.workshop_height else 0.0

// A slider has this as its key, since the browser only stops sliding one that's been replaced.
pub var slides_called_off = 0

// How many millimeters down or across a picture the pointer is. The picture is measured each time,
// since the page may have scrolled.
fn pointer_in(handle: Handle, picture: Arrangement, event: PointerEvent) -> F64 {
  board = page.rect(".board-{picture.name} .board") else panic("a handle is on its board")
  pixels = if handle.moves_sideways() { event.client_x - board.x } else { event.client_y - board.y }
  pixels * F64(picture_width) / board.width
}

// A second pointer takes hold of nothing until the first lets go.
fn may_take_hold(event: PointerEvent) -> Bool {
  event.button == 0 and (@hold is none or @hold?.pointer == event.id)
}

fn start_move(event: PointerEvent, take move: Move) {
  workshop = page.rect(".workshop") else panic("whatever can be held is in the workshop")
  @hold = Hold { pointer: event.id, is_finger: event.touch, move, workshop_height: workshop.height }
}

// Scrolling to a handle would move the picture under the pointer, and so drag it.
pub fn focus_in_place(handle: Handle) {
  grip = document.get_element_by_id(handle.element_id()) else panic("every handle is drawn")
  grip.focus(prevent_scroll: true)
}

pub fn grab(handle: Handle, picture: Arrangement, event: PointerEvent) {
  if not may_take_hold(event) { return }
  draft.settle()
  if handle is :pupil(id) { draft.select(id) }
  drag = Drag {
    handle,
    picture,
    first_point: pointer_in(handle, picture, event),
    first_position: handle.position(draft.current),
  }

  if event.touch or event.pen {
    // The browser would move the focus only after a tap, and to whatever was then under it.
    event.prevent_default()
    focus_in_place(handle)
    start_move(event, :tap(event.client_x, event.client_y, drag))
  } else {
    start_move(event, :drag(drag))
  }
}

// The browser moves a slider itself.
pub fn grab_slider(id: Str, event: PointerEvent) {
  if not may_take_hold(event) { return }
  draft.settle()
  start_move(event, :slide(id))
}

pub fn follow(event: PointerEvent) {
  if @hold?.pointer != event.id { return }
  if edit @hold is some(hold) and hold.move is :tap(x, y, drag) {
    if (event.client_x - x).hypot(event.client_y - y) > tap_pixels { hold.move = :drag(drag) }
  }

  some(:drag(held)) = @hold?.move else return
  point = pointer_in(held.handle, held.picture, event)
  distance = (point - held.first_point).to_int_clamped(-picture_width, picture_width)
  draft.try_out(design => held.handle.move_to(edit design, held.first_position + distance))
}

pub fn release(pointer: Int) {
  if @hold?.pointer != pointer { return }
  @hold = none
  draft.settle()
}

pub fn interrupt(pointer: Int) {
  if @hold?.pointer == pointer { cancel() }
}

// Puts back the move in hand, and forgets its pointer.
pub fn cancel() {
  held = @hold.take() else return
  if held.move is :slide(_) { @slides_called_off += 1 }
  draft.abandon()
}

// The same for a key. The pointer is still down, and moves nothing until it has let go.
pub fn call_off() {
  held = copy @hold else return
  cancel()
  @hold = Hold { ..held, move: :called_off }
  if held.move is :slide(id) { Window.focus(id) }
}

// Two fingers are a pinch, so neither drags. The browser doesn't always say when it starts to zoom.
pub fn give_way_to_a_pinch() {
  if @hold is some(held) and held.is_finger and held.move is :tap(_, _, _) | :drag(_) { call_off() }
}

pub fn nudge(handle: Handle, event: KeyEvent) {
  direction = match (event.key, handle.moves_sideways()) {
    ("ArrowUp", false) | ("ArrowLeft", true) => -1
    ("ArrowDown", false) | ("ArrowRight", true) => 1
    else => return
  }

  event.prevent_default()
  cancel()
  distance = direction * handle.step() * if event.shift { 5 } else { 1 }
  draft.change(design => handle.move_to(edit design, handle.position(design) + distance))
}
