#!/usr/bin/env -S python3 -B
"""The report can be read when it's printed with no backgrounds."""
from support.chromium import new_browser
from looking import (CALLS, contrast, emulate_printing, expect_readable_report, fill, picture,
                     save_calls)

with new_browser() as browser:
    save_calls(browser, {1: CALLS})
    browser.visit("/queues/1/report")
    browser.wait_for("#log td")
    emulate_printing(browser)
    expect_readable_report(browser)
    for selector, words in [("h1", "7 sound mornings out of 14, and luck cost you 135 points"),
                            ("#luck .total dd", "+100")]:
        assert browser.evaluate(f"document.querySelector({selector!r}).innerText") == words
        paper = fill(browser, selector)
        pixels = picture(browser, selector)
        inked = sum(contrast(pixel, paper) >= 7 for pixel in pixels) / len(pixels)
        assert inked > 0.01, f"“{words}” is too pale."
