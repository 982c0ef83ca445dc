#!/usr/bin/env python3
"""The button asks the browser to print, and each sheet takes one page, sideways, on A4 and on Letter."""
import re

from chromium import open_tab

# Upright, in inches. The page's style sheet has to turn them.
PAPERS = {"A4": (8.27, 11.69), "Letter": (8.5, 11)}


def printed_pages(tab, width, height):
    """The width and height of each page that comes out, in inches."""
    pdf = tab.call_for_bytes("Page.printToPDF", paperWidth=width, paperHeight=height)
    sizes = re.findall(rb"/MediaBox \[0 0 ([\d.]+) ([\d.]+)\]", pdf)
    return [(round(float(across) / 72, 1), round(float(down) / 72, 1)) for across, down in sizes]


def expect_a_page_for_each_sheet(tab, design):
    tab.click("Print")
    for sheets in [2, 1]:
        tab.wait_until(f"document.querySelectorAll('.paper-sheet').length == {sheets}")
        for paper, (width, height) in PAPERS.items():
            pages = printed_pages(tab, width, height)
            sideways = (round(height, 1), round(width, 1))
            assert pages == [sideways] * sheets, f"{sheets} of {design} on {paper} took the pages {pages}"
        tab.click("Add a sheet with the secret")


def fill_with_wide_letters(tab, label):
    field = f"[...document.querySelectorAll('label')].find(it => it.textContent == '{label}').control"
    tab.evaluate(f"{field}.select()")
    tab.call("Input.insertText", text="W" * 40)


with open_tab() as tab:
    tab.evaluate("timesAsked = 0; window.print = () => timesAsked++")
    tab.click("Print")
    tab.wait_for_text("Print the puzzle")
    tab.click("Print the puzzle")
    tab.evaluate("new Promise(done => setTimeout(done, 500))")
    tab.wait_until("timesAsked > 0")
    assert tab.evaluate("timesAsked") == 1, "the browser was asked to print more than once"

with open_tab() as tab:
    expect_a_page_for_each_sheet(tab, "the sample's sheets")

    tab.click("Make your own")
    tab.wait_for_text("Name and dress")
    tab.click("Name and dress")
    for pupil in range(12):
        tab.evaluate(f"document.getElementById('pupil-{pupil}').focus()")
        tab.wait_until(f"document.querySelector('#pupil-{pupil}.picked') != null")
        fill_with_wide_letters(tab, "Name")
        tab.wait_until(f"document.getElementById('pupil-{pupil}').textContent.startsWith('WWW')")
    fill_with_wide_letters(tab, "Class")
    tab.wait_for_text("W" * 14)
    expect_a_page_for_each_sheet(tab, "the sheets with the longest names")

    tab.click("Make your own")
    tab.wait_for_text("Start from a row")
    tab.click("Start from a row")
    tab.wait_for_text("Not finished")
    expect_a_page_for_each_sheet(tab, "the sheets under a draft's warning")

    # A script's own write isn't heard until the page is loaded again.
    tab.evaluate("for (const key of Object.keys(localStorage)) if (key.endsWith('extra-pupil')) localStorage[key] = '{'")
    tab.call("Page.reload")
    tab.wait_for_text("couldn't be read")
    expect_a_page_for_each_sheet(tab, "the sheets under the notice of an unreadable design")

with open_tab() as tab:
    # The browser refuses every save from here on.
    tab.evaluate("Storage.prototype.setItem = () => { throw new DOMException('', 'SecurityError') }")
    tab.click("Make your own")
    tab.wait_for_text("Name and dress")
    tab.click("Name and dress")
    tab.wait_for_text("Hairdo")
    fill_with_wide_letters(tab, "Class")
    tab.wait_for_text("couldn't be saved")
    expect_a_page_for_each_sheet(tab, "the sheets under the notice of a failed save")
