#!/usr/bin/env -S python3 -B
"""Whatever a colour tells her on any screen, she can still tell in high contrast and on the printed
report. This compares every element with its ordinary look, so it covers marks that are added later."""
import itertools
import pathlib
import sys

from support.calls import CALLS, call, save_queues
from support.chromium import new_browser
from support.emulation import emulate, emulate_printing, settle
from support.rgb import are_alike, contrast

# These may lose their colours, since their words say the same.
IN_WORDS = """h2, h3, p, dt, dd, small, .muted, .panel, .badge, .button, .row button, .pitch *,
    table *, .leg, .deadline, .limit-label, .debrief li, .debrief li > span, .sum div,
    .verdicts > div, .verdicts a, nav .report"""
LOOKS = pathlib.Path(__file__).with_suffix(".js").read_text()


def looks(browser):
    settle(browser)
    return browser.evaluate(f"({LOOKS})({IN_WORDS!r})")


def differ(one, other):
    paints = ["ink"] if one["has_words"] and other["has_words"] else []
    if any(look["fill"] != look["behind"] for look in [one, other]):
        paints.append("fill")
    return any(one[part] != other[part] for part in ["lines", "opacity"]) \
        or any(not are_alike(one[paint], other[paint]) for paint in paints)


def stands_out(look, least_contrast):
    return any(look["lines"]) or contrast(look["fill"], look["behind"]) >= least_contrast


def losses(usual, now):
    assert len(usual) == len(now), "The page changed between the two looks."
    shown = [(was, look) for was, look in zip(usual, now) if look["is_shown"]]
    for was, look in shown:
        if look["has_words"] and contrast(look["ink"], look["fill"]) < 3:
            yield f"the words can't be read in {look['name']}"
        if look["is_mark"] and stands_out(was, 1.1) and not stands_out(look, 3):
            yield f"nothing shows of {look['name']}"

    coloured = [(was, look) for was, look in shown if not look["is_in_words"]]
    for (was, look), (other_was, other) in itertools.combinations(coloured, 2):
        if look["kind"] == other["kind"] and differ(was, other_was) and not differ(look, other):
            yield f"{look['name']} looks like {other['name']}"


def open_screen(browser, address, last_part, clicks):
    browser.visit(address)
    browser.wait_for(last_part)
    for selector in clicks:
        browser.click(selector)


FORM = [".call input", ".confidence input:enabled", '[aria-label="Run 7"]']
SCREENS = [
    ("/", "#history td", []),
    ("/queues/2/mornings/1", "form", FORM),
    ("/queues/3/mornings/1", "#buoy", FORM),
    ("/queues/1/mornings/6", ".debrief a", [".runs input"]),
    ("/queues/4/mornings/1", ".second", [".is-actual input"]),
    ("/queues/4/report", "#log td", []),
    ("/queues/1/report", "#log td", []),
]
DELAY = call("delay", 50)
WENT = {**DELAY, "second": call("go", 70)}

found = []
with new_browser() as browser:
    save_queues(browser, {1: CALLS, 3: [DELAY], 4: [WENT]})
    for address, last_part, clicks in SCREENS:
        open_screen(browser, address, last_part, clicks)
        for scheme, width in itertools.product(["light", "dark"], [1280, 360]):
            emulate(browser, scheme, width=width)
            usual = looks(browser)
            emulate(browser, scheme, is_forced=True, width=width)
            found += [f"{address} in {scheme} high contrast: {loss}"
                      for loss in losses(usual, looks(browser))]

        if address.endswith("/report"):
            emulate(browser, "light", width=740)
            usual = looks(browser)
            emulate_printing(browser)
            found += [f"{address} on paper: {loss}" for loss in losses(usual, looks(browser))]

if found:
    sys.exit("\n".join(found[:20] + [f"That's {len(found)} in all."]))
