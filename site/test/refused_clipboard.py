#!/usr/bin/env -S python3 -B
"""If the browser won't copy the link for a friend, the report shows it to her whole."""
from support.calls import CALLS, save_queues
from support.chromium import new_browser, origin

with new_browser() as browser:
    save_queues(browser, {1: CALLS})
    browser.visit("/queues/1/report")
    browser.wait_for(".next-step button")
    browser.evaluate("""navigator.clipboard.writeText = () =>
        Promise.reject(new DOMException("Write permission denied.", "NotAllowedError"))""")
    browser.click(".next-step button")
    browser.wait_for_text(".next-step [role=status]",
                          f"Send them this link: {origin()}/queues/1/mornings/1")
