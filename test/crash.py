#!/usr/bin/env python3
"""A design outlasts a browser that's killed."""
import time

from chromium import computer

with computer() as start:
    with start() as tab:
        tab.click("Make your own")
        tab.wait_for_text("Start from a row")
        tab.click("Start from a row")
        tab.wait_for_text("Not finished")
        time.sleep(3)
        tab.browser.kill()

    with start() as tab:
        tab.wait_for_text("Your design isn't finished")
