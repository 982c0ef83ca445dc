#!/usr/bin/env python3
"""A pinch on the workshop's pictures zooms the page. Neither it nor a tap changes the design."""
import contextlib
import math

from chromium import open_tab
from workshop import SAMPLE_HEIGHTS, can_undo, heights, middle_of, next_frame

CLEO, IVO = "#pupil-2", "#pupil-8"


@contextlib.contextmanager
def workshop_on_a_phone():
    with open_tab() as tab:
        tab.call("Emulation.setDeviceMetricsOverride", width=390, height=844, deviceScaleFactor=2, mobile=True)
        tab.call("Emulation.setTouchEmulationEnabled", enabled=True, maxTouchPoints=5)
        tab.click("Make your own")
        tab.wait_for_text("As printed")
        next_frame(tab)
        yield tab


def touch(tab, kind, *points):
    fingers = [{"id": finger, "x": x, "y": y} for finger, (x, y) in enumerate(points)]
    tab.call("Input.dispatchTouchEvent", type=kind, touchPoints=fingers)
    next_frame(tab)


def drag_up(tab, selector, pixels):
    """Leaves the finger down, and gives where it is."""
    x, y = middle_of(tab, selector)
    touch(tab, "touchStart", (x, y))
    for step in range(1, 5):
        touch(tab, "touchMove", (x, y - pixels * step / 4))
    return x, y - pixels


def pinch(tab, first, second):
    """The first finger is already down, and drifts 10 pixels lower. The second goes 100 away from it."""
    touch(tab, "touchStart", first, second)
    right, down = [100 * (b - a) / math.dist(first, second) for a, b in zip(first, second)]
    for part in [step / 8 for step in range(1, 9)]:
        touch(tab, "touchMove", (first[0], first[1] + 10 * part), (second[0] + right * part, second[1] + down * part))
    touch(tab, "touchEnd")


def expect_only_a_zoom(tab, what):
    assert tab.evaluate("visualViewport.scale") > 1.1, f"{what} didn't zoom"
    assert heights(tab) == SAMPLE_HEIGHTS, f"{what} left the heights {heights(tab)}"
    assert not can_undo(tab), f"{what} left a step to undo"
    tab.wait_for_text("Finished!")


with workshop_on_a_phone() as tab:
    pinch(tab, drag_up(tab, CLEO, 0), middle_of(tab, IVO))
    expect_only_a_zoom(tab, "a pinch on Cleo and Ivo")

    drag_up(tab, CLEO, 20)
    touch(tab, "touchEnd")
    assert heights(tab)[2] == 101, f"once zoomed, a drag of 20 pixels left Cleo at {heights(tab)[2]}"

# The middle of the printed picture is in the column where nobody stands.
BARE_PICTURE = ".board-printed .picture"
GRIPS = [CLEO, '[data-upper="7"]', '[data-lower="8"]', ".long-cut .scissors", ".short-cut .scissors"]

# After a long drag, Chromium zooms without telling the page that it has taken the fingers over.
BEGINNINGS = [(grip, pixels) for grip in GRIPS for pixels in [0, 30]] + [(BARE_PICTURE, 0)]

with workshop_on_a_phone() as tab:
    for first, pixels in BEGINNINGS:
        for second in [it for it in [IVO, BARE_PICTURE] if it != first]:
            tab.call("Emulation.setPageScaleFactor", pageScaleFactor=1)
            tab.evaluate("scrollTo(0, 0)")
            next_frame(tab)
            pinch(tab, drag_up(tab, first, pixels), middle_of(tab, second))
            expect_only_a_zoom(tab, f"a pinch on {first} and {second}, after a drag of {pixels} pixels,")

with workshop_on_a_phone() as tab:
    # Chromium rounds these two points on Dev to a little more than 8 pixels apart.
    x, _ = middle_of(tab, "#pupil-3")
    touch(tab, "touchStart", (x, 251.7))
    touch(tab, "touchMove", (x, 259.7))
    touch(tab, "touchEnd")
    tab.wait_until("document.querySelector('#pupil-3.picked') != null")
    assert heights(tab) == SAMPLE_HEIGHTS, f"a slip of 8 pixels left the heights {heights(tab)}"

    x, y = middle_of(tab, CLEO)
    for pixels, expected in [(8, 60), (10, 80)]:
        for kind, rise in [("mousePressed", 0), ("mouseMoved", pixels), ("mouseReleased", pixels)]:
            tab.call("Input.dispatchMouseEvent", type=kind, pointerType="pen", button="left", x=x, y=y - rise)
            next_frame(tab)
        assert heights(tab)[2] == expected, f"a pen that rose {pixels} pixels left Cleo at {heights(tab)[2]}"
