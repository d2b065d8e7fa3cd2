"""Makes Chromium draw the page as another device, or a printer, would."""


def set_window(browser, width, height=5000):
    """By default it's tall enough for a whole page."""
    browser.call("Emulation.setDeviceMetricsOverride",
                 width=width, height=height, deviceScaleFactor=1, mobile=False)


def set_media(browser, features, media=""):
    browser.call("Emulation.setEmulatedMedia", media=media,
                 features=[{"name": name, "value": value} for name, value in features.items()])


def emulate(browser, scheme, is_forced=False, width=1280):
    """`scheme` is "light" or "dark". Nothing moves, so a call's outcome comes at once."""
    set_window(browser, width)
    set_media(browser, {"prefers-color-scheme": scheme, "prefers-reduced-motion": "reduce",
                        "forced-colors": "active" if is_forced else "none"})


def emulate_printing(browser):
    """Gives the page its print styles on a sheet's width, and takes away the backgrounds and
    shadows that a printer would by default. Only a new visit undoes this."""
    set_window(browser, 740)
    set_media(browser, {"prefers-color-scheme": "light"}, media="print")
    browser.evaluate("""{
      for (const element of document.querySelectorAll("*")) {
        for (const [mark, pseudo] of [["data-plain", ""], ["data-plain-before", "::before"]]) {
          element.toggleAttribute(mark, getComputedStyle(element, pseudo).printColorAdjust != "exact");
        }
      }
      const sheet = new CSSStyleSheet();
      sheet.replaceSync(`[data-plain], [data-plain-before]::before {
        background: none !important; box-shadow: none !important }`);
      document.adoptedStyleSheets.push(sheet);
    }""")


def settle(browser):
    browser.evaluate("document.getAnimations().forEach(animation => animation.cancel())")
