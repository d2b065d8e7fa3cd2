#!/usr/bin/env -S python3 -B
"""Her calls outlast a browser that's killed, so she can't make them again with hindsight.
So does removing a queue."""
import time

from support.chromium import Browser, new_profile

with new_profile() as profile:
    with Browser(profile) as browser:
        browser.visit("/queues/1/mornings/1")
        # Chromium puts a site's first save on disk within seconds, and later ones once a minute.
        for _ in range(3):
            browser.sail()
            time.sleep(5)
            browser.click(".debrief a")

        # The buoy's report is hindsight too.
        browser.make_call(2)
        browser.wait_for("#buoy")
        browser.click("a.name")
        browser.click('[aria-label="Remove queue 1"]')
        browser.click("dialog .danger")
        browser.wait_for("button.start")
        time.sleep(5)

    with Browser(profile) as browser:
        browser.visit("/queues/1/report")
        browser.wait_for('nav a[aria-label="Morning 4, unanswered"]')
        browser.click('nav a[aria-label="Morning 4, unanswered"]')
        browser.wait_for("#buoy")
        browser.wait_for("#removed")
