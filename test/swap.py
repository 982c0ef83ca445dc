#!/usr/bin/env python3
"""Each piece has the same pixels before and after a swap, with the style sheets applied."""
from chromium import open_tab

MILLIMETERS_A_PIXEL = 4

# The left, top, width and height of each of the sample's pieces, in the frame.
PRINTED = {"left": (0, 0, 2600, 1600), "right": (2600, 0, 4160, 1600), "base": (0, 1600, 6760, 1520)}
SWAPPED = {"left": (4160, 0, 2600, 1600), "right": (0, 0, 4160, 1600), "base": PRINTED["base"]}


def photograph(tab, picture, x, y, width, height):
    """Chromium smooths a line differently at the edges of its tiles, so this always brings that
    part of the frame to the same place."""
    across, down = width // MILLIMETERS_A_PIXEL, height // MILLIMETERS_A_PIXEL
    frame = f"document.querySelector('{picture} .picture')"
    placing = f"position: fixed; z-index: 9; left: 0; top: 0; width: {across}px; overflow: hidden"
    tab.evaluate(f"{frame}.setAttribute('viewBox', '{x} {y} {width} {height}')")
    tab.evaluate(f"{frame}.style.cssText = '{placing}'")

    # The outermost pixels are shared with the line round the next piece.
    clip = {"x": 1, "y": 1, "width": across - 2, "height": down - 2, "scale": 1}
    photo = tab.call_for_bytes("Page.captureScreenshot", clip=clip)
    assert len(photo) > 10_000, f"a piece of {picture} is next to blank"
    tab.evaluate(f"{frame}.style.cssText = ''")
    return photo


def photograph_pieces(tab, picture, places):
    return {piece: photograph(tab, picture, *place) for piece, place in places.items()}


def expect_same(screen, before, after):
    changed = [piece for piece in before if before[piece] != after[piece]]
    assert not changed, f"in {screen}, the swap changed these pieces: {changed}"


with open_tab() as tab:
    tab.call("Emulation.setDeviceMetricsOverride", width=1800, height=1200, deviceScaleFactor=1, mobile=False)
    tab.call("Emulation.setEmulatedMedia", features=[{"name": "prefers-reduced-motion", "value": "reduce"}])

    before = photograph_pieces(tab, ".trick", PRINTED)
    tab.click("Swap the top pieces")
    tab.wait_for_text("13 children")
    expect_same("the trick", before, photograph_pieces(tab, ".trick", SWAPPED))

    tab.click("Make your own")
    tab.wait_for_text("As printed")
    before = photograph_pieces(tab, ".board-printed", PRINTED)
    expect_same("the workshop", before, photograph_pieces(tab, ".board-swapped", SWAPPED))
