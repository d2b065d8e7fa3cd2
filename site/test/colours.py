#!/usr/bin/env -S python3 -B
"""The charts' colours can be seen, and are the ones that the page's words name."""
import colorsys
import re
import tempfile

from chromium import Browser, serve_site


def colour(browser, selector, paint):
    browser.wait_for(selector)
    text = browser.evaluate(f"getComputedStyle(document.querySelector({selector!r})).{paint}")
    parts = re.fullmatch(r"rgb\((\d+), (\d+), (\d+)\)", text)
    assert parts, f"{selector} has the {paint} {text}"
    return [int(part) / 255 for part in parts.groups()]


def luminance(rgb):
    linear = [c / 12.92 if c <= 0.04045 else ((c + 0.055) / 1.055) ** 2.4 for c in rgb]
    return 0.2126 * linear[0] + 0.7152 * linear[1] + 0.0722 * linear[2]


def contrast(one, other):
    darker, lighter = sorted([luminance(one), luminance(other)])
    return (lighter + 0.05) / (darker + 0.05)


def hue_name(rgb):
    hue, saturation, _ = colorsys.rgb_to_hsv(*rgb)
    names = [(20, "red"), (65, "yellow"), (180, "green"), (240, "blue"), (340, "purple")]
    return "grey" if saturation < 0.3 else next((n for end, n in names if 360 * hue < end), "red")


def expect_colours(browser, lines, hues):
    for scheme in ["light", "dark"]:
        feature = {"name": "prefers-color-scheme", "value": scheme}
        browser.call("Emulation.setEmulatedMedia", features=[feature])
        chart = colour(browser, ".plot svg", "backgroundColor")
        for line in lines:
            seen = contrast(colour(browser, line, "stroke"), chart)
            assert seen >= 3, f"{line} has a contrast of {seen:.1f} in {scheme} mode."
        for selector, paint, name in hues:
            seen = hue_name(colour(browser, selector, paint))
            assert seen == name, f"{selector} is {seen} in {scheme} mode, and not {name}."


site = serve_site()
with tempfile.TemporaryDirectory(ignore_cleanup_errors=True) as profile, Browser(profile) as browser:
    browser.visit(f"{site}/queues/1/mornings/1")
    browser.click(".runs input")
    expect_colours(browser, [".run", ".limit", ".traced .bold"], [
        (".zone", "fill", "red"),
        (".limit", "stroke", "red"),
        (".traced .bold", "stroke", "purple"),
        # Before the call, no run's colour says how it ends.
        *[(f".plot-{plot} .run:nth-of-type({run})", "stroke", "blue")
          for plot in ["waves", "wind"] for run in range(1, 21)],
    ])

    browser.sail()
    expect_colours(browser, [".run.is-failing", ".run:not(.is-failing)", ".actual .bold"], [
        (".run.is-failing", "stroke", "red"),
        (".run:not(.is-failing)", "stroke", "green"),
        (".actual .halo", "stroke", "yellow"),
        ("[data-outcome=fails]:not(:has(:checked))", "color", "red"),
        ("[data-outcome=works]:not(:has(:checked))", "color", "green"),
    ])
