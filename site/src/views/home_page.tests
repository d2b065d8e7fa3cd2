import test_tabs { css, open_tab }
import ../testing/playing { delay, make_call }
import ../testing/saved {
  SavedQueue, called, save_answers, save_queues, save_text, stayed, todays_books,
}
import ../testing/tables { QueueRow, latest, queue_rows }

with test_tabs

test "a first visit starts a queue, which can be carried on with later" {
  tab = open_tab("/")
  expect tab.count(css("#history")) == 0
  tab.click("Start a new queue")
  first_morning = tab.address()
  expect first_morning.ends_with("/mornings/1")
  make_call(tab, :stay, 50)
  tab.visit("/")
  tab.click("Carry on with morning 2")
  expect tab.address() == first_morning.replace("/mornings/1", "/mornings/2")
}

test "a queue whose first morning is waiting for its second call is listed, with no scores" {
  tab = open_tab("/queues/1/mornings/1")
  delay(tab, 100)
  tab.visit("/")
  expect queue_rows(tab) == [
    QueueRow {
      queue: "Queue 1",
      mornings: "0 of 14",
      sound_mornings: "0",
      overconfidence: "–",
      judgment: "0",
      luck: "0",
    },
  ]
  tab.click("Carry on with morning 1")
  expect tab.is_visible("Stand down")
}

test "starting another queue keeps the first, and both are listed with their scores" {
  tab = open_tab("/")
  save_answers(
    tab,
    [called(:sail, 90), called(:stay, 70), called(:sail, 90), called(:sail, 60)],
    book: :before_buoy,
  )
  tab.click("Start a new queue")
  make_call(tab, :stay, 50)
  tab.visit("/")
  expect latest(tab).size == 2
  expect queue_rows(tab)[1] == QueueRow {
    queue: "Queue 1",
    mornings: "4 of 14",
    sound_mornings: "3",
    overconfidence: "+21.3",
    judgment: "−75",
    luck: "+75",
  }

  tab.click("Queue 1")
  expect tab.address() == "/queues/1/mornings/5"
}

test "a queue that's been finished opens at its report, and can't be played again" {
  tab = open_tab("/")
  save_answers(tab, List.filled(14, stayed))
  tab.type("A friend's queue number", "1")
  tab.click("Open it")
  expect tab.address() == "/queues/1/report"
}

test "a queue number that isn't one goes nowhere" {
  tab = open_tab("/")
  tab.type("A friend's queue number", each("", "0", "1000000", "north"))
  tab.click("Open it")
  expect tab.address() == "/"
}

test "a damaged logbook doesn't stop the page" {
  tab = open_tab("/")
  save_text(
    tab,
    each(todays_books),
    each("nonsense", `{"queues":[[1,[]]]}`, `{"queues":[[1,[{"call":"sail","confidence":900}]]]}`),
  )
  tab.reload()
  tab.click("Start a new queue")
  make_call(tab, :stay, 50)
  expect tab.is_visible("Next morning")
}

test "the example's words match its chart" {
  tab = open_tab("/")
  expect tab.count(css(".example .is-failing")) == 4
  expect tab.count(css(".example .run")) == 20
  expect tab.has_text(css(".example"), "4 of the 20 runs")
  expect tab.has_text(
    css(".how"),
    "If you delay, a buoy rules out half the runs, and you call again",
  )
}

// Queues 1, 2 and so on, in which she has stayed ashore on so many mornings.
fn stayed_on(mornings: [Int]) -> List<SavedQueue> {
  List.filled_by(mornings.size, index => (index + 1, List.filled(mornings[index], stayed)))
}

test "her first report can still be found after ten more queues" {
  set_time_limit(120s)
  tab = open_tab("/")
  save_queues(tab, stayed_on([14] + List.filled(10, 1)), book: :before_buoy)
  tab.click("Earlier queues")
  tab.click("Queue 1")
  expect tab.address() == "/queues/1/report"
}

test "every queue that she has begun has one link, to where she left off" {
  set_time_limit(120s)
  mornings_answered = List.filled_by(each(1, 9, 10, 11, 12, 40), index => 14 - 3 * index % 14)
  tab = open_tab("/")
  save_queues(tab, stayed_on(mornings_answered), book: :before_buoy)
  for _ in 0..tab.count(css("#history summary")) { tab.click(css("#history summary")) }
  expect tab.count(css("#history a")) == mornings_answered.size
  for index, answered in mornings_answered {
    place = if answered == 14 { "report" } else { "mornings/{answered + 1}" }
    expect tab.attribute("Queue {index + 1}", "href") == "/queues/{index + 1}/{place}"
  }
}
