// How a test presses, drags and lets go, with the mouse or a finger.
import test_tabs { BrowserTab, css, open_blank_tab }

pub fn open_with_a_touch_screen(
  address: Str = "/#make",
  width: Int = 1280,
  height: Int = 800,
) -> BrowserTab {
  tab = open_blank_tab()
  tab.add_touch_screen()
  tab.resize(width, height)
  tab.visit(address)
  tab
}

// A pixel of its pictures is about 2 cm.
pub fn open_on_a_phone() -> BrowserTab { open_with_a_touch_screen(width: 390, height: 844) }

// How many pixels a centimeter of the picture takes.
pub fn centimeter(tab: BrowserTab) -> F64 {
  tab.bounding_box(css(".board-printed .board")).width / 676.0
}

// In pixels, from the window's top left corner.
pub data Point { x: F64, y: F64 }

fn middle_of(tab: BrowserTab, control: Str) -> Point {
  box = tab.bounding_box(control)
  Point { x: box.x + box.width / 2.0, y: box.y + box.height / 2.0 }
}

// The point that's this fraction of the way along a slider. Both ends are a pixel inside it.
pub fn along(tab: BrowserTab, slider: Str, fraction: F64) -> Point {
  track = tab.bounding_box(slider)
  Point { x: track.x + 1.0 + fraction * (track.width - 2.0), y: track.y + track.height / 2.0 }
}

// The same point as the steps take it, from the page's own corner.
fn on_the_page(tab: BrowserTab, point: Point) -> Point {
  body = tab.bounding_box(css("body"))
  Point { x: point.x - body.x, y: point.y - body.y }
}

pub type Pointer = mouse | finger | second_finger

fn Pointer.finger_number(self) -> Int {
  if self == :second_finger { 2 } else { 1 }
}

// A pointer that's down, and where it came down.
pub data Hand { tab: BrowserTab, pointer: Pointer, start: Point }

// Presses the middle of a control.
pub fn take_hold(tab: BrowserTab, control: Str, using: Pointer = :mouse) -> Hand {
  take_hold_at(tab, middle_of(tab, control), using: using)
}

pub fn take_hold_at(tab: BrowserTab, start: Point, using: Pointer = :mouse) -> Hand {
  at = on_the_page(tab, start)
  if using == :mouse {
    tab.point_at(css("body"), at.x, at.y)
    tab.pointer_down()
  } else {
    tab.finger_down(css("body"), at.x, at.y, finger: using.finger_number())
  }

  Hand { tab, pointer: using, start }
}

pub fn Hand.move_to(self, point: Point) {
  at = on_the_page(@tab, point)
  if @pointer == :mouse {
    @tab.point_at(css("body"), at.x, at.y)
  } else {
    @tab.finger_move(css("body"), at.x, at.y, finger: @pointer.finger_number())
  }
}

// The pixels are counted from where it came down, and not from its last move.
pub fn Hand.move(self, right: F64 = 0.0, down: F64 = 0.0) {
  @move_to(Point { x: @start.x + right, y: @start.y + down })
}

// This moves whatever is held, whether that goes sideways or up and down.
pub fn Hand.move_diagonally(self, pixels: F64) { @move(right: pixels, down: pixels) }

pub fn Hand.let_go(self) {
  if @pointer == :mouse {
    @tab.pointer_up()
  } else {
    @tab.finger_up(finger: @pointer.finger_number())
  }
}

// Presses the middle of a control, moves by this many pixels, and lets go.
pub fn drag(
  tab: BrowserTab,
  control: Str,
  right: F64 = 0.0,
  down: F64 = 0.0,
  using: Pointer = :mouse,
) {
  hand = take_hold(tab, control, using: using)
  hand.move(right: right, down: down)
  hand.let_go()
}

// Each kind of thing in the pictures that can be dragged.
pub type Grip = whole | upper_half | lower_half | long_cut | short_cut

pub const grips_of_a_pupil: List<Grip> = [:upper_half, :lower_half, :whole]

// The scissors are the same for every pupil.
pub fn Grip.target_for(self, id: Int) -> Text {
  match self {
    :whole => css("#pupil-{id}")
    :upper_half => css("[data-upper='{id}']")
    :lower_half => css("[data-lower='{id}']")
    :long_cut => "The long cut"
    :short_cut => "The short cut"
  }
}

// Where any pupil will do, this has the whole of Cleo, Hana's upper half and Ivo's lower half.
pub fn Grip.target(self) -> Text {
  @target_for(match self {
    :upper_half => 7
    :lower_half => 8
    else => 2
  })
}
