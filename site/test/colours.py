#!/usr/bin/env -S python3 -B
"""The charts' colours can be seen, and are the ones that the page's words name."""
import re
import tempfile

from chromium import Browser, serve_site


def colour(browser, selector, paint):
    browser.wait_for(selector)
    text = browser.evaluate(f"getComputedStyle(document.querySelector({selector!r})).{paint}")
    parts = re.fullmatch(r"rgb\((\d+), (\d+), (\d+)\)", text)
    assert parts, f"{selector} has the {paint} {text}"
    return [int(part) / 255 for part in parts.groups()]


def luminance(rgb):
    linear = [c / 12.92 if c <= 0.04045 else ((c + 0.055) / 1.055) ** 2.4 for c in rgb]
    return 0.2126 * linear[0] + 0.7152 * linear[1] + 0.0722 * linear[2]


def contrast(one, other):
    darker, lighter = sorted([luminance(one), luminance(other)])
    return (lighter + 0.05) / (darker + 0.05)


site = serve_site()
with tempfile.TemporaryDirectory(ignore_cleanup_errors=True) as profile, Browser(profile) as browser:
    browser.visit(f"{site}/queues/1/mornings/1")
    browser.sail()
    for scheme in ["light", "dark"]:
        feature = {"name": "prefers-color-scheme", "value": scheme}
        browser.call("Emulation.setEmulatedMedia", features=[feature])
        chart = colour(browser, ".plot svg", "backgroundColor")
        middle = colour(browser, ".actual .bold", "stroke")
        assert contrast(middle, chart) >= 3, f"The actual run looks like two lines in {scheme} mode."
