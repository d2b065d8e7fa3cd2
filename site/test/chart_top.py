#!/usr/bin/env -S python3 -B
"""A line that leaves a chart by the top isn't drawn over what's above it."""
from support.chromium import new_browser
from support.emulation import set_window


def picture(browser, plot, below_top):
    """A strip of the page that's as wide as the chart, and 40 pixels tall."""
    box = browser.evaluate(f"document.querySelector('{plot} svg').getBoundingClientRect().toJSON()")
    strip = {"x": box["x"], "y": box["y"] + below_top, "width": box["width"], "height": 40}
    return browser.call("Page.captureScreenshot", clip={**strip, "scale": 1})["data"]


with new_browser() as browser:
    set_window(browser, 1280, 1000)
    browser.visit("/queues/155/mornings/1")
    browser.wait_for(".run")
    # The waves come first, so that their lines are gone from above the wind chart.
    for plot in [".plot-waves", ".plot-wind"]:
        above, inside = picture(browser, plot, -41), picture(browser, plot, 1)
        browser.evaluate(f"document.querySelectorAll('{plot} .run').forEach(line => line.remove())")
        assert picture(browser, plot, 1) != inside, f"No line reaches the top of {plot}."
        assert picture(browser, plot, -41) == above, f"A line is drawn above {plot}."
