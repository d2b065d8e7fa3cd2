#!/usr/bin/env -S python3 -B
"""The charts' colours can be seen, and are the ones that the page's words name. On the report,
green means good and red means bad."""
import re

from support.calls import call, save_old_queues
from support.chromium import new_browser
from support.emulation import emulate
from support.rgb import contrast, hue_name


def colour(browser, selector, paint):
    element, mark, _ = selector.partition("::before")
    browser.wait_for(element)
    text = browser.evaluate(
        f"getComputedStyle(document.querySelector({element!r}), {mark!r}).{paint}")
    parts = re.fullmatch(r"rgb\((\d+), (\d+), (\d+)\)", text)
    assert parts, f"{selector} has the {paint} {text}"
    return [int(part) / 255 for part in parts.groups()]


def expect_colours(browser, lines, hues):
    for scheme in ["light", "dark"]:
        emulate(browser, scheme)
        for line in lines:
            chart = colour(browser, ".plot svg", "backgroundColor")
            seen = contrast(colour(browser, line, "stroke"), chart)
            assert seen >= 3, f"{line} has a contrast of {seen:.1f} in {scheme} mode."
        for selector, paint, name in hues:
            seen = hue_name(colour(browser, selector, paint))
            assert seen == name, f"{selector} is {seen} in {scheme} mode, and not {name}."


FORTNIGHT = [
    ("sail", 80), ("stay", 60), ("sail", 50), ("delay", 90), ("delay", 100), ("stay", 60),
    ("stay", 40), ("stay", 60), ("delay", 90), ("sail", 90), ("delay", 100), ("stay", 60),
    ("stay", 50), ("sail", 100),
]


def open_old_report(browser, changes):
    """Opens queue 1's report on the fortnight, with other answers for the mornings in `changes`.
    The fortnight's delays have no second calls, so it's saved as a queue with the old rules."""
    answers = [changes.get(number, answer) for number, answer in enumerate(FORTNIGHT, 1)]
    save_old_queues(browser, {1: [call(*answer) for answer in answers]})
    browser.visit("/queues/1/report")


with new_browser() as browser:
    browser.visit("/queues/1/mornings/1")
    browser.click(".runs input")
    expect_colours(browser, [".run", ".limit", ".traced .bold"], [
        (".zone", "fill", "red"),
        (".limit", "stroke", "red"),
        (".traced .bold", "stroke", "purple"),
        # Before the call, no run's colour says how it ends.
        *[(f".plot-{plot} .run:nth-of-type({run})", "stroke", "blue")
          for plot in ["waves", "wind"] for run in range(1, 21)],
    ])

    browser.make_call(1)
    browser.wait_for(".debrief a")
    expect_colours(browser, [".run.is-failing", ".run:not(.is-failing)", ".actual .bold"], [
        (".run.is-failing", "stroke", "red"),
        (".run:not(.is-failing)", "stroke", "green"),
        (".actual .halo", "stroke", "yellow"),
        ("[data-outcome=fails]:not(:has(:checked))", "color", "red"),
        ("[data-outcome=works]:not(:has(:checked))", "color", "green"),
    ])

with new_browser() as browser:
    open_old_report(browser, {})
    expect_colours(browser, [], [
        ('[aria-label="Morning 1: Job done"]', "backgroundColor", "green"),
        ('[aria-label="Morning 7: Missed by a weak call"]', "backgroundColor", "red"),
        ('[aria-label="Morning 8: Missed by a sound call"]', "backgroundColor", "yellow"),
        ("#days dt .day-worked", "backgroundColor", "green"),
        ("#days dt .day-missed_on_weak_call", "backgroundColor", "red"),
        ("#days dt .day-missed_on_sound_call", "backgroundColor", "yellow"),
        # She was too sure on morning 1, and not sure enough on morning 3.
        (".gauge:nth-of-type(1) .chance", "backgroundColor", "green"),
        (".gauge:nth-of-type(1) .gap", "backgroundColor", "red"),
        (".gauge:nth-of-type(3) .gap", "backgroundColor", "blue"),
        (".key-chance::before", "backgroundColor", "green"),
        (".key-over::before", "backgroundColor", "red"),
        (".key-under::before", "backgroundColor", "blue"),
    ])

# These changes give the report a morning with each verdict, and a repeat in each colour.
with new_browser() as browser:
    open_old_report(browser, {8: ("sail", 60), 12: ("delay", 60)})
    verdicts = [
        (1, "earned", "green"),
        (10, "unlucky", "blue"),
        (8, "lucky", "yellow"),
        (7, "misjudged", "red"),
        (5, "too_cautious", "yellow"),
        (13, "fair_caution", "blue"),
    ]
    expect_colours(browser, [], [
        *[(f".verdict-{name} h3", "color", hue) for _, name, hue in verdicts],
        *[(f".verdict-{name} a", "backgroundColor", hue) for _, name, hue in verdicts],
        (".change-same_call", "color", "green"),
        (".change-much_surer", "color", "yellow"),
        (".change-for_the_better", "color", "blue"),
        (".change-for_the_worse", "color", "red"),
        ('nav [aria-label="Morning 1, sound"]', "backgroundColor", "green"),
        ('nav [aria-label="Morning 7, weak"]', "backgroundColor", "red"),
    ])

    for number, name, hue in verdicts:
        browser.visit(f"/queues/1/mornings/{number}")
        expect_colours(browser, [], [(f".debrief .verdict-{name}", "color", hue)])

with new_browser() as browser:
    open_old_report(browser, {10: ("sail", 20)})
    expect_colours(browser, [], [(".change-much_less_sure", "color", "yellow")])

# On this morning, the delay is weak and standing down is right.
with new_browser() as browser:
    browser.visit("/queues/3/mornings/1")
    browser.make_call(2)
    browser.wait_for("#buoy")
    expect_colours(browser, [], [
        (f".plot-{plot} .run:nth-of-type({run})", "stroke", "blue")
        for plot in ["waves", "wind"] for run in range(1, 21)
    ])

    browser.make_call(2)
    browser.wait_for(".debrief a")
    expect_colours(browser, [], [
        (".debrief .part:first-child .grade", "color", "red"),
        (".debrief .second .grade", "color", "green"),
        (".debrief .verdict-wasted_wait", "color", "yellow"),
    ])
