"""Reads the workshop, for the scripts that point at it."""

SAMPLE_HEIGHTS = [94, 5, 60, 114, 26, 84, 48, 104, 14, 72, 124, 38]


def next_frame(tab):
    tab.evaluate("new Promise(done => requestAnimationFrame(() => requestAnimationFrame(done)))")


def middle_of(tab, selector):
    """Measured from the corner of what's in sight, as a touch is."""
    return tab.evaluate(
        "(box => [box.x + box.width / 2 - visualViewport.offsetLeft, box.y + box.height / 2 - visualViewport.offsetTop])"
        f"(document.querySelector('{selector}').getBoundingClientRect())"
    )


def heights(tab):
    return tab.evaluate("[...document.querySelectorAll('[id^=pupil-]')].map(it => it.ariaValueNow / 10)")


def can_undo(tab):
    return not tab.evaluate("document.querySelector('.undo-buttons button').disabled")
