// A tab that still has the very first version of the page. That saves under `logbook` in the local
// area, and never sees what a later version has saved.
import json
import test_tabs { BrowserTab, css, open_tab }
import ./views/playing { make_call, make_call_and_watch }

with test_tabs

// It has stayed ashore on every morning, with these confidences.
fn save_in_first_version(tab: BrowserTab, queues: Map<Int, List<Int>>, is_heard: Bool = true) {
  entries = queues.map((queue, confidences) => {
    calls = confidences.map(percent => json.fill(`{"call":"stay","confidence":?}`, percent))
    "[{queue},[{calls.join(",")}]]"
  })

  tab.store(:local, "logbook", `{"queues":[` + entries.join(",") + "]}", is_heard: is_heard)
}

fn stays_in_queue_5(count: Size) -> Map<Int, List<Int>> {
  Map.of([5], queue => (queue, List.filled(count, 50)))
}

// What the report's log has under "You said".
fn confidences_shown(tab: BrowserTab, queue: Int) -> List<Text> {
  tab.visit("/queues/{queue}/report")
  tab.texts(css("#log tbody td:nth-child(4)"))
}

test "its calls are kept after a call in another queue on today's page" {
  set_time_limit(120s)
  tab = open_tab("/queues/6/mornings/1")
  save_in_first_version(tab, stays_in_queue_5(1))
  make_call(tab, :stay, 50)
  for count in 2..=4 { save_in_first_version(tab, stays_in_queue_5(count)) }
  tab.visit("/queues/5/report")
  expect tab.is_visible("Queue 5 · 4 of 14 mornings") and tab.count(css("#old-rules")) == 1
  tab.visit("/queues/6/report")
  expect tab.is_visible("Queue 6 · 1 of 14 mornings") and tab.count(css("#old-rules")) == 0
}

test "if both pages have played on in a queue, the newer's calls stand, and the others follow" {
  set_time_limit(120s)
  tab = open_tab("/queues/5/mornings/2")
  save_in_first_version(tab, stays_in_queue_5(1))
  make_call(tab, :sail, 80)
  save_in_first_version(tab, stays_in_queue_5(4))
  expect confidences_shown(tab, 5) == ["50%", "80%", "50%", "50%"]
  tab.click("Go to morning 5")
  make_call(tab, :sail, 90)
  expect confidences_shown(tab, 5) == ["50%", "80%", "50%", "50%", "90%"]
}
