"""Looks at what Chromium really draws, for the scripts that check that it can be read."""
import base64
import collections
import json
import struct
import zlib

# In queue 1 these give every kind of day, and confidence that's too high and too low.
SAILED = {1: 80, 3: 60, 10: 60, 14: 60}
CALLS = [{"call": "sail" if number in SAILED else "stay", "confidence": SAILED.get(number, 50)}
         for number in range(1, 15)]


def save_calls(browser, queues):
    browser.visit("/")
    browser.wait_for("main")
    logbook = json.dumps({"queues": list(queues.items())})
    browser.evaluate(f"localStorage.setItem('stet-account/:unsent/logbook-with-buoy', {logbook!r})")


def emulate(browser, scheme, is_forced=False, width=1280):
    """Nothing moves, and the window is tall enough for a whole page."""
    browser.call("Emulation.setDeviceMetricsOverride",
                 width=width, height=5000, deviceScaleFactor=1, mobile=False)
    features = {"prefers-color-scheme": scheme, "prefers-reduced-motion": "reduce",
                "forced-colors": "active" if is_forced else "none"}
    browser.call("Emulation.setEmulatedMedia",
                 features=[{"name": name, "value": value} for name, value in features.items()])


def settle(browser):
    browser.evaluate("document.getAnimations().forEach(animation => animation.cancel())")


def luminance(rgb):
    linear = [c / 12.92 if c <= 0.04045 else ((c + 0.055) / 1.055) ** 2.4 for c in rgb]
    return 0.2126 * linear[0] + 0.7152 * linear[1] + 0.0722 * linear[2]


def contrast(one, other):
    darker, lighter = sorted([luminance(one), luminance(other)])
    return (lighter + 0.05) / (darker + 0.05)


def are_alike(one, other):
    return max(abs(a - b) for a, b in zip(one, other)) < 0.1


def pixels_of(png):
    """The colours in a screenshot, each as three numbers from 0 to 1."""
    width, height, _, kind = struct.unpack(">IIBB", png[16:26])
    step, at, packed = {2: 3, 6: 4}[kind], 8, b""
    while at < len(png):
        size, name = struct.unpack(">I4s", png[at:at + 8])
        packed += png[at + 8:at + 8 + size] if name == b"IDAT" else b""
        at += size + 12

    data, size = zlib.decompress(packed), width * step
    pixels, above = [], bytes(size)
    for start in range(0, height * (size + 1), size + 1):
        row = bytearray(data[start + 1:start + 1 + size])
        for i in range(size):
            left, corner = (row[i - step], above[i - step]) if i >= step else (0, 0)
            nearest = min(left, above[i], corner, key=lambda c: abs(left + above[i] - corner - c))
            guess = [0, left, above[i], (left + above[i]) // 2, nearest][data[start]]
            row[i] = (row[i] + guess) % 256
        pixels += [tuple(c / 255 for c in row[i:i + 3]) for i in range(0, size, step)]
        above = row
    return pixels


def picture(browser, selector):
    """An element's pixels. For `::before`, they're those of the key at the start of a legend."""
    element, is_key, _ = selector.partition("::before")
    browser.wait_for(element)
    settle(browser)
    box = browser.evaluate(f"document.querySelector({element!r}).getBoundingClientRect().toJSON()")
    clip = {name: box[name] for name in ["x", "y", "width", "height"]}
    if is_key:
        clip.update(y=box["y"] + box["height"] / 2 - 1, width=6, height=2)
    shot = browser.call("Page.captureScreenshot", clip={**clip, "scale": 1})
    return pixels_of(base64.b64decode(shot["data"]))


def fill(browser, selector):
    """The commonest colour in an element."""
    return collections.Counter(picture(browser, selector)).most_common(1)[0][0]


def expect_different(browser, selectors):
    fills = [fill(browser, selector) for selector in selectors]
    for later in range(len(fills)):
        for earlier in range(later):
            assert not are_alike(fills[earlier], fills[later]), \
                f"{selectors[earlier]} looks like {selectors[later]}."


def expect_readable_report(browser):
    """Checks the report on CALLS."""
    paper = ".gauge:nth-of-type(2)"
    keys = {
        ".key-said::before": ".gauge:nth-of-type(5) .said",
        ".key-chance::before": ".gauge:nth-of-type(5) .chance",
        ".key-over::before": ".gauge:nth-of-type(5) .gap",
        ".key-under::before": ".gauge:nth-of-type(14) .gap",
    }
    days = {
        "#days dt .day-worked": '[aria-label="Morning 1: Job done"]',
        "#days dt .day-not_workable": '[aria-label="Morning 2: Not workable"]',
        "#days dt .day-missed_on_weak_call": '[aria-label="Morning 4: Missed by a weak call"]',
        "#days dt .day-missed_on_sound_call": '[aria-label="Morning 8: Missed by a sound call"]',
    }
    for marks in [keys, days]:
        expect_different(browser, [paper, *marks.values()])
        for key, mark in marks.items():
            assert are_alike(fill(browser, key), fill(browser, mark)), f"{key} isn't like {mark}."

    lines = [f"#luck .legend .{name}::before" for name in ["judgment", "points", "best"]]
    expect_different(browser, [paper, *lines])
    expect_different(browser, [paper, '[aria-label="Morning 1, sound"]', '[aria-label="Morning 2, weak"]'])


def emulate_printing(browser):
    """Gives the page its print styles on a sheet's width, and takes away the backgrounds and
    shadows that a printer would by default. Only a new visit undoes this."""
    browser.call("Emulation.setDeviceMetricsOverride",
                 width=740, height=5000, deviceScaleFactor=1, mobile=False)
    browser.call("Emulation.setEmulatedMedia", media="print",
                 features=[{"name": "prefers-color-scheme", "value": "light"}])
    browser.evaluate("""{
      for (const element of document.querySelectorAll("*")) {
        for (const [mark, pseudo] of [["data-plain", ""], ["data-plain-before", "::before"]]) {
          element.toggleAttribute(mark, getComputedStyle(element, pseudo).printColorAdjust != "exact");
        }
      }
      const sheet = new CSSStyleSheet();
      sheet.replaceSync(`[data-plain], [data-plain-before]::before {
        background: none !important; box-shadow: none !important }`);
      document.adoptedStyleSheets.push(sheet);
    }""")
