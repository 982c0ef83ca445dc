#!/usr/bin/env python3
"""Only the mouse's main button drags. A page test can't hold any other."""
from chromium import open_tab
from workshop import SAMPLE_HEIGHTS, can_undo, heights, middle_of, next_frame


def drag_cleo_up(tab, button):
    x, y = middle_of(tab, "#pupil-2")
    for kind, rise in [("mousePressed", 0), ("mouseMoved", 30), ("mouseReleased", 30)]:
        tab.call("Input.dispatchMouseEvent", type=kind, button=button, x=x, y=y - rise)
        next_frame(tab)


with open_tab() as tab:
    tab.click("Make your own")
    tab.wait_for_text("As printed")
    next_frame(tab)

    drag_cleo_up(tab, "middle")
    assert heights(tab) == SAMPLE_HEIGHTS, f"the middle button left the heights {heights(tab)}"
    assert not can_undo(tab), "the middle button left a step to undo"

    drag_cleo_up(tab, "left")
    assert heights(tab)[2] > SAMPLE_HEIGHTS[2] and can_undo(tab), "the main button didn't drag Cleo"
