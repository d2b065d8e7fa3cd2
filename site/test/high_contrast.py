#!/usr/bin/env -S python3 -B
"""With forced colours, she can see what she has picked, and read the debrief and the report."""
from support.calls import CALLS, save_queues
from support.chromium import new_browser
from support.emulation import emulate
from support.pixels import fill
from support.report import expect_readable_report
from support.rgb import contrast


def marked(browser, selector):
    """The places, counting from 1, of the elements that stand out from the page."""
    browser.wait_for(selector)
    page = fill(browser, ".job div")
    count = browser.evaluate(f"document.querySelectorAll({selector!r}).length")
    return [place for place in range(1, count + 1)
            if contrast(fill(browser, f"{selector}:nth-of-type({place})"), page) >= 3]


def choose(browser, call, percent):
    confidence = percent // 10 + 1
    browser.click(f".call:nth-of-type({call}) input")
    browser.click(f".confidence:nth-of-type({confidence}) input:enabled")
    browser.wait_for("form button:enabled")
    seen = marked(browser, ".call"), marked(browser, ".confidence")
    assert seen == ([call], [confidence]), f"After call {call} at {percent}%, the marks are {seen}."


for scheme in ["light", "dark"]:
    with new_browser() as browser:
        emulate(browser, scheme, is_forced=True)
        browser.visit("/queues/1/mornings/1")
        for call, percent in [(1, 10), (1, 90), (2, 50)]:
            choose(browser, call, percent)
        browser.click("form button")
        browser.wait_for("#buoy")
        choose(browser, 2, 70)

        browser.click('[aria-label="Run 7"]')
        assert marked(browser, ".runs label") == [7], "The traced run isn't marked."

        # Sailing works in 15 runs.
        browser.click("form button")
        dots = marked(browser, ".debrief > .part:first-child li:first-child .pips i")
        assert dots == list(range(1, 16)), f"The dots that are lit are {dots}."

        save_queues(browser, {1: CALLS})
        browser.visit("/queues/1/report")
        expect_readable_report(browser)
