#!/usr/bin/env python3
"""Each kind of change outlasts a browser that's killed."""
import json
import time

from chromium import computer

# Chromium waits five seconds or more before it writes its local storage to disk.
SECONDS_BEFORE_THE_CRASH = 3

WHAT_SHOWS = "[...document.querySelectorAll('.board-printed :is(.paper, .name-tag)')].map(it => it.innerHTML).join()"


def press(tab, label, key, code):
    tab.evaluate(f"document.querySelector('[aria-label=\"{label}\"]').focus()")
    for kind in ["rawKeyDown", "keyUp"]:
        tab.call("Input.dispatchKeyEvent", type=kind, key=key, windowsVirtualKeyCode=code)


def rename(tab):
    tab.click("Name and dress")
    tab.wait_for_text("Hairdo")
    tab.evaluate("document.querySelector('.fields input').select()")
    tab.call("Input.insertText", text="Zed")


CHANGES = [
    lambda tab: tab.click("Start from a row"),
    lambda tab: press(tab, "Ada", "ArrowDown", 40),
    lambda tab: press(tab, "Width of head", "ArrowRight", 39),
    rename,
]


def open_workshop(tab):
    tab.click("Make your own")
    tab.wait_for_text("Start from a row")


for change in CHANGES:
    with computer() as start:
        with start() as tab:
            open_workshop(tab)
            tab.evaluate(f"sample = {WHAT_SHOWS}")
            change(tab)
            tab.wait_until(f"{WHAT_SHOWS} != sample")
            changed = tab.evaluate(WHAT_SHOWS)
            time.sleep(SECONDS_BEFORE_THE_CRASH)
            tab.browser.kill()

        with start() as tab:
            open_workshop(tab)
            tab.evaluate(f"beforeTheCrash = {json.dumps(changed)}")
            tab.wait_until(f"{WHAT_SHOWS} == beforeTheCrash")
