// A tab that still has the very first version of the page. That saves under `logbook` in the local
// area, and never sees what a later version has saved.
import test_tabs { BrowserTab, css, open_tab }
import ../rules/logbook { Answer }
import ../testing/playing { go_to, make_call, make_call_and_watch }
import ../testing/saved { called, save_answers, stayed }
import ../testing/tables { log_rows }

with test_tabs

// What the report's log has under "You said".
fn confidences_shown(tab: BrowserTab) -> List<Text> {
  tab.click("Report")
  log_rows(tab).map(row => row.said)
}

test "its calls are kept after a call in another queue on today's page" {
  set_time_limit(120s)
  tab = open_tab("/queues/6/mornings/1")
  save_answers(tab, [stayed], queue: 5, book: :first_version)
  make_call(tab, :stay, 50)
  for count in 2..=4 {
    save_answers(tab, List.filled(count, stayed), queue: 5, book: :first_version)
  }

  tab.visit("/queues/5/report")
  expect tab.is_visible("Queue 5 · 4 of 14 mornings") and tab.count(css("#old-rules")) == 1
  tab.visit("/queues/6/report")
  expect tab.is_visible("Queue 6 · 1 of 14 mornings") and tab.count(css("#old-rules")) == 0
}

test "if both pages have played on in a queue, the newer's calls stand, and the others follow" {
  set_time_limit(120s)
  tab = open_tab("/queues/5/mornings/2")
  save_answers(tab, [stayed], queue: 5, book: :first_version)
  make_call(tab, :sail, 80)
  save_answers(tab, List.filled(4, stayed), queue: 5, book: :first_version)
  expect confidences_shown(tab) == ["50%", "80%", "50%", "50%"]
  tab.click("Go to morning 5")
  make_call(tab, :sail, 90)
  tab.reload()
  expect confidences_shown(tab) == ["50%", "80%", "50%", "50%", "90%"]
}

type Turn = first_version | today | today_in_another_queue

// Each turn has its own confidence, which tells its call from the rest.
test "however the two pages take turns, each morning keeps the first call made on it" {
  set_time_limit(300s)
  tab = open_tab("/queues/5/mornings/1")
  var first_version = List<Answer>(), standing = List<Int>(), has_buoy = false
  for confidence in [10, 20, 30, 40] {
    match each(Turn.all) {
      :first_version => {
        // It can't add to a queue that was begun with the buoy, as README.md says.
        if first_version.size == standing.size and not has_buoy { standing.push(confidence) }
        first_version.push(called(:stay, confidence))
        save_answers(tab, first_version, queue: 5, book: :first_version)
      }
      :today => {
        if standing.is_empty() { has_buoy = true }
        tab.click("Morning {standing.size + 1}, unanswered")
        make_call_and_watch(tab, :sail, confidence)
        standing.push(confidence)
      }
      :today_in_another_queue => {
        go_to(tab, 6)
        make_call_and_watch(tab, :sail, confidence)
        go_to(tab, 5)
      }
    }
  }

  expect confidences_shown(tab) == standing.map(percent => "{percent}%")
  expect tab.count(css("#old-rules")) == if has_buoy or standing.is_empty() { 0 } else { 1 }
}

test "a call of its that this tab hadn't heard of stands, and keeps its queue to the old rules" {
  set_time_limit(120s)
  (tab, count) = (open_tab("/"), each(1, 2))
  if count > 1 { save_answers(tab, [stayed], queue: 5, book: :first_version) }
  go_to(tab, 5)
  save_answers(tab, List.filled(count, stayed), queue: 5, book: :first_version, is_heard: false)
  make_call(tab, :sail, 80)
  expect confidences_shown(tab) == List.filled(count, "50%") and tab.count(css("#old-rules")) == 1
}
