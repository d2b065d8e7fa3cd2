"""Reads what Chromium really draws."""
import base64
import collections

from .emulation import settle
from .png import pixels_of


def picture(browser, selector):
    """An element's pixels. For `::before`, they're those of the key at the start of a legend."""
    element, is_key, _ = selector.partition("::before")
    browser.wait_for(element)
    settle(browser)
    box = browser.evaluate(f"document.querySelector({element!r}).getBoundingClientRect().toJSON()")
    clip = {name: box[name] for name in ["x", "y", "width", "height"]}
    if is_key:
        clip.update(y=box["y"] + box["height"] / 2 - 1, width=6, height=2)
    shot = browser.call("Page.captureScreenshot", clip={**clip, "scale": 1})
    return pixels_of(base64.b64decode(shot["data"]))


def fill(browser, selector):
    """The commonest colour in an element."""
    return collections.Counter(picture(browser, selector)).most_common(1)[0][0]
