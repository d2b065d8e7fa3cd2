// Steps that the page tests share. They use queue 1, whose mornings are listed in queue.tests.
import test_tabs { BrowserTab, css, open_tab }
import ../rules/logbook { Answer }
import ../rules/scoring { Call }
import ../rules/second_call { SecondCall }
import ./saved { save_answers, stayed, waited }

// Makes a morning's last call, and skips the day.
pub fn make_call(tab: BrowserTab, call: Call, confidence: Int) {
  make_call_and_watch(tab, call, confidence)
  tab.click("Skip to the evening")
}

pub fn make_call_and_watch(tab: BrowserTab, call: Call, confidence: Int) {
  fill_in_form(tab, Int(call), confidence)
}

pub fn delay(tab: BrowserTab, confidence: Int) { fill_in_form(tab, Int(Call.delay), confidence) }

pub fn call_again(tab: BrowserTab, call: SecondCall, confidence: Int) {
  fill_in_form(tab, Int(call), confidence)
  tab.click("Skip to the evening")
}

fn fill_in_form(tab: BrowserTab, choice: Int, confidence: Int) {
  tab.click(css(".call:nth-of-type({choice + 1}) input"))
  tab.click("{confidence}%")
  tab.click("Make the call")
}

// Plays a morning with one call or two, and skips the day.
pub fn play(tab: BrowserTab, answer: Answer) {
  second = answer.second else return make_call(tab, answer.call, answer.confidence)
  delay(tab, answer.confidence)
  call_again(tab, second.call, second.confidence)
}

// Opens a morning, after staying ashore on those before it.
pub fn open_morning(number: Int) -> BrowserTab {
  tab = open_tab("/")
  save_answers(tab, List.filled(number - 1, stayed))
  tab.visit("/queues/1/mornings/{number}")
  tab
}

// She has answered two mornings of queue 1, and then one of queue 2.
pub fn open_two_queues() -> BrowserTab {
  tab = open_tab("/queues/1/mornings/1")
  make_call(tab, :sail, 80)
  tab.click("Next morning")
  play(tab, waited(50, :stand_down, 90))
  tab.visit("/queues/2/mornings/1")
  make_call(tab, :stay, 50)
  tab.visit("/")
  tab
}

// Goes to the queue's next call without loading the page again.
pub fn go_to(tab: BrowserTab, queue: Int) {
  tab.click("Sail or Stay Ashore")
  tab.type("A friend's queue number", "{queue}")
  tab.click("Open it")
}

// Removes it from the first screen.
pub fn remove(tab: BrowserTab, queue: Int) {
  tab.click("Remove queue {queue}")
  tab.click("Remove it")
}

// The readings that a line on a chart passes through.
pub fn heights(tab: BrowserTab, line: Str) -> List<Int> {
  points = tab.attribute(css(line), "points") else panic("{line} isn't a line")
  points.split(' ').list().map(point => (point.cut(',').1 else "").to_int() else panic("no height"))
}
