#!/usr/bin/env -S python3 -B
"""The runs that the buoy has ruled out are faded, at the second call and after it."""
from support.chromium import new_browser


def opacity(browser, selector):
    browser.wait_for(selector)
    return float(browser.evaluate(f"getComputedStyle(document.querySelector({selector!r})).opacity"))


def expect_faded(browser):
    for part in [".plot-waves .run", ".plot-wind .run", ".runs label"]:
        faded = opacity(browser, f"{part}.is-faded")
        assert 0 < 2 * faded < opacity(browser, f"{part}:not(.is-faded)"), f"{part} doesn't fade."


with new_browser() as browser:
    browser.visit("/queues/3/mornings/1")
    browser.make_call(2)
    browser.wait_for("#buoy")
    expect_faded(browser)

    browser.make_call(2)
    browser.click(".debrief button")
    expect_faded(browser)
