#!/usr/bin/env -S python3 -B
"""The report can be read when it's printed with no backgrounds."""
from support.calls import CALLS, save_queues
from support.chromium import new_browser
from support.emulation import emulate_printing
from support.pixels import fill, picture
from support.report import expect_readable_report
from support.rgb import contrast

with new_browser() as browser:
    save_queues(browser, {1: CALLS})
    browser.visit("/queues/1/report")
    browser.wait_for("#log td")
    emulate_printing(browser)
    expect_readable_report(browser)
    for selector, words in [("h1", "7 sound mornings out of 14, and luck cost you 135 points"),
                            ("#luck .total dd", "+100")]:
        assert browser.evaluate(f"document.querySelector({selector!r}).innerText") == words
        paper = fill(browser, selector)
        pixels = picture(browser, selector)
        inked = sum(contrast(pixel, paper) >= 7 for pixel in pixels) / len(pixels)
        assert inked > 0.01, f"“{words}” is too pale."
