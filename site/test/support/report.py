"""Checks that the report's marks can be told apart, in high contrast or on paper."""
from .pixels import fill
from .rgb import are_alike


def expect_different(browser, selectors):
    fills = [fill(browser, selector) for selector in selectors]
    for later in range(len(fills)):
        for earlier in range(later):
            assert not are_alike(fills[earlier], fills[later]), \
                f"{selectors[earlier]} looks like {selectors[later]}."


def expect_readable_report(browser):
    """The page has to be showing queue 1's report on `calls.CALLS`."""
    paper = ".gauge:nth-of-type(2)"
    keys = {
        ".key-said::before": ".gauge:nth-of-type(5) .said",
        ".key-chance::before": ".gauge:nth-of-type(5) .chance",
        ".key-over::before": ".gauge:nth-of-type(5) .gap",
        ".key-under::before": ".gauge:nth-of-type(14) .gap",
    }
    days = {
        "#days dt .day-worked": '[aria-label="Morning 1: Job done"]',
        "#days dt .day-not_workable": '[aria-label="Morning 2: Not workable"]',
        "#days dt .day-missed_on_weak_call": '[aria-label="Morning 4: Missed by a weak call"]',
        "#days dt .day-missed_on_sound_call": '[aria-label="Morning 8: Missed by a sound call"]',
    }
    for marks in [keys, days]:
        expect_different(browser, [paper, *marks.values()])
        for key, mark in marks.items():
            assert are_alike(fill(browser, key), fill(browser, mark)), f"{key} isn't like {mark}."

    lines = [f"#luck .legend .{name}::before" for name in ["judgment", "points", "best"]]
    expect_different(browser, [paper, *lines])
    expect_different(browser, [paper, '[aria-label="Morning 1, sound"]', '[aria-label="Morning 2, weak"]'])
