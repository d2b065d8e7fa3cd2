import test_tabs { css, open_tab }
import ../testing/saved { sailed, save_answers, stayed, waited }

with test_tabs

test "the bar marks each morning's judgment, and links no further than the next one" {
  tab = open_tab("/queues/1/report")
  save_answers(tab, [stayed, waited(50, :stand_down, 50)])
  expect tab.texts(css("nav a")) == ["1", "2", "3", "Report"]
  tab.click("Morning 1, weak")
  expect tab.texts(css(".grade")) == ["A weak call, by 25 points"]
  tab.click("Morning 2, sound")
  expect tab.texts(css("nav [aria-current]")) == ["2"]
  tab.click("Morning 3, unanswered")
  expect tab.is_disabled("Make the call")
}

test "a sound delay and a weak second call make a weak morning" {
  tab = open_tab("/queues/1/report")
  save_answers(tab, [stayed, waited(50, :go, 50)])
  expect tab.is_visible("Morning 2, weak")
}

test "an old queue says so on its mornings and its report, and no other queue does" {
  tab = open_tab("/")
  save_answers(tab, [sailed], book: :before_buoy)
  for place in ["mornings/1", "mornings/2", "report"] {
    tab.visit("/queues/1/{place}")
    expect tab.has_text(css("#old-rules"), "before the buoy, so it keeps the old rules")
    tab.visit("/queues/2/{place}")
    expect tab.count(css("#old-rules")) == 0
  }
}

test "looking up the rules doesn't lose a half-made call" {
  tab = open_tab("/queues/1/mornings/1")
  tab.click("Stay ashore")
  tab.click("60%")
  tab.click("The rules")
  expect tab.is_visible("A workable day")
  tab.click("Back to it")
  expect not tab.is_visible("A workable day")
  expect tab.is_checked("Stay ashore") and tab.is_checked("60%")
}
