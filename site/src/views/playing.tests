// Steps that the page tests share. They use queue 1, whose mornings are listed in queue.tests.
import json
import test_tabs { BrowserTab, css, open_tab }
import ../rules/scoring { Call }

pub fn make_call(tab: BrowserTab, call: Call, confidence: Int) {
  make_call_and_watch(tab, call, confidence)
  tab.click("Skip to the evening")
}

pub fn make_call_and_watch(tab: BrowserTab, call: Call, confidence: Int) {
  tab.click(css(".call:nth-of-type({Int(call) + 1}) input"))
  tab.click("{confidence}%")
  tab.click("Make the call")
}

// Opens a morning, after staying ashore on those before it.
pub fn open_morning(number: Int) -> BrowserTab {
  tab = open_tab("/")
  save_answers(tab, List.filled(number - 1, (Call.stay, 50)))
  tab.visit("/queues/1/mornings/{number}")
  tab
}

pub fn save_answers(tab: BrowserTab, answers: [(Call, Int)], queue: Int = 1) {
  saved = answers.map(
    ((call, confidence)) => json.fill(`{"call":?,"confidence":?}`, call.name, confidence)
  )
  tab.store(:unsent, "logbook", `{"queues":[[` + "{queue},[" + saved.join(",") + "]]]}")
}

// The readings that a line on a chart passes through.
pub fn heights(tab: BrowserTab, line: Str) -> List<Int> {
  points = tab.attribute(css(line), "points") else panic("{line} isn't a line")
  points.split(' ').list().map(point => (point.cut(',').1 else "").to_int() else panic("no height"))
}
