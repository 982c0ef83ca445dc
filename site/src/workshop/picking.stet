// Who is picked, and which handle has the focus. The sliders go to the picked pupil and the arrow
// keys go to the focus, so no other pupil may have it. Two things see to that: a pupil who gets the
// focus is picked, and when another is picked, the focus follows.
import browser
import page
import ../rules/design { PupilId, pupil_count }
import ./handles { Handle }

pub var picked: PupilId = 4

// A pupil calls this on getting the focus.
pub fn pick(id: PupilId) { @picked = id }

// A pupil who kept the focus once another was picked would still get the arrow keys, and be picked
// again on coming back from another tab.
task keep_the_focus_with_the_pick {
  restart on @picked

  if page.exists(".pupil-grip:focus") { focus_without_scrolling(:pupil(@picked)) }
}

// Tab stops only at the picked pupil, or it would pick all the others on its way to the tools.
pub fn tab_index(id: PupilId) -> Int {
  if id == @picked { 0 } else { -1 }
}

// For the keyboard and the list of bad joins, which may lead to a pupil who is out of sight.
pub fn focus_and_scroll_to(id: PupilId) { Window.focus(Handle.pupil(id).element_id()) }

pub fn focus_neighbor(id: PupilId, direction: Int) {
  focus_and_scroll_to((id + direction).clamp(0, pupil_count - 1))
}

// A pointer has taken hold of a handle.
pub fn hear_grab(handle: Handle, event: PointerEvent) {
  if handle is :pupil(id) { pick(id) }

  // For these, the browser would move the focus only after a tap, and to whatever was then there.
  if event.touch or event.pen {
    event.prevent_default()
    focus_without_scrolling(handle)
  }
}

// The mouse gives the focus to what it presses. But only the whole pupil, in the printed picture,
// hears the arrow keys, so a press on any part of them gives it to that.
pub fn hear_mouse_down(id: PupilId, event: PointerEvent) {
  event.prevent_default()
  focus_without_scrolling(:pupil(id))
}

// Scrolling would move the picture under a pointer that's down, and so drag whatever it holds.
fn focus_without_scrolling(handle: Handle) {
  grip = document.get_element_by_id(handle.element_id()) else panic("every handle is drawn")
  grip.focus(prevent_scroll: true)
}
