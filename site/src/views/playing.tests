// Steps that the page tests share. They use queue 1, whose mornings are listed in queue.tests.
import test_tabs { BrowserTab, css }
import ../rules/scoring { Call }

pub fn make_call(tab: BrowserTab, call: Call, confidence: Int) {
  tab.click(css(".call:nth-of-type({Int(call) + 1}) input"))
  tab.click("{confidence}%")
  tab.click("Make the call")
}

// The readings that a line on a chart passes through.
pub fn heights(tab: BrowserTab, line: Str) -> List<Int> {
  points = tab.attribute(css(line), "points") else panic("{line} isn't a line")
  points.split(' ').list().map(point => (point.cut(',').1 else "").to_int() else panic("no height"))
}
