import test_tabs { BrowserTab, css, open_blank_tab, open_tab }
import ../testing/playing { call_again, go_to, make_call, open_two_queues, play, remove }
import ../testing/saved {
  called, like_queues, old_books, removals_text, sailed, save_answers, save_queues, save_removals,
  saved_removals, saved_text, stayed, todays_books,
}
import ../testing/tables { QueueRow, latest, queue_rows }

with test_tabs

fn big_button(tab: BrowserTab) -> Text { tab.texts(css(".start")).join(" and ") }

test "a removed queue leaves the table and the big button, and the other keeps its scores" {
  set_time_limit(120s)
  tab = open_two_queues()
  expect big_button(tab) == "Carry on with morning 2"
  remove(tab, 2)
  expect queue_rows(tab) == [
    QueueRow {
      queue: "Queue 1",
      mornings: "2 of 14",
      sound_mornings: "2",
      overconfidence: "+1.7",
      judgment: "+41",
      luck: "+39",
    },
  ]
  expect big_button(tab) == "Carry on with morning 3"
  screen = tab.screen()
  tab.reload()
  expect tab.screen() == screen
  tab.click("Carry on with morning 3")
  expect tab.address() == "/queues/1/mornings/3"
}

test "she's asked first, and can keep the queue" {
  set_time_limit(120s)
  tab = open_two_queues()
  tab.click("Remove queue 2")
  expect tab.is_visible("Remove queue 2?")
  expect tab.texts(css("dialog button")).sorted() == ["Keep it", "Remove it"]
  if each(true, false) { tab.click("Keep it") } else { tab.press("escape") }
  expect not tab.is_visible("Remove queue 2?") and tab.is_focused("Remove queue 2")
  expect latest(tab) == ["Queue 2", "Queue 1"] and big_button(tab) == "Carry on with morning 2"
}

test "a finished queue can be removed too, and with none left the screen is a first visit's" {
  set_time_limit(120s)
  tab = open_tab("/")
  first_visit = tab.screen()
  save_queues(tab, [(2, [stayed]), (1, List.filled(14, stayed))])
  expect big_button(tab) == "Carry on with morning 2"
  remove(tab, 2)
  expect big_button(tab) == "Start a new queue" and tab.is_visible("Your latest queues")
  remove(tab, 1)
  expect not tab.is_visible("Your latest queues") and tab.screen() == first_visit
}

test "an earlier queue moves up into the table, and one can be removed from where it is" {
  set_time_limit(120s)
  tab = open_tab("/")
  save_queues(tab, like_queues(12, [stayed]))
  remove(tab, 7)
  expect latest(tab) == [12, 11, 10, 9, 8, 6, 5, 4, 3, 2].map(number => "Queue {number}")
  tab.click("Earlier queues")
  expect tab.texts(css("#history details a")) == ["Queue 1"]
  remove(tab, 1)
  expect not tab.is_visible("Earlier queues") and latest(tab).size == 10
  tab.click("Carry on with morning 2")
  expect tab.address() == "/queues/12/mornings/2"
}

test "in a sorted table, a row's button removes that row's queue" {
  set_time_limit(120s)
  tab = open_tab("/")
  for (queue, answer) in [(1, stayed), (2, stayed), (3, sailed)] {
    go_to(tab, queue)
    play(tab, answer)
  }

  tab.click("Sail or Stay Ashore")
  tab.click(css("#history th button", text: "Overconfidence"))
  expect queue_rows(tab).map(row => "{row.queue}: {row.overconfidence}")
    == ["Queue 2: +15", "Queue 1: +25", "Queue 3: +40"]
  tab.click(css("#history tbody tr:first-child button"))
  expect tab.is_visible("Remove queue 2?")
  tab.click("Remove it")
  expect latest(tab) == ["Queue 1", "Queue 3"]
}

test "a queue from before the buoy can be removed, wherever it was saved" {
  tab = open_tab("/")
  save_answers(tab, [stayed], book: each(old_books))
  save_answers(tab, [stayed], queue: 2)
  remove(tab, 1)
  expect latest(tab) == ["Queue 2"]
  tab.reload()
  expect latest(tab) == ["Queue 2"]
}

test "a call in another tab doesn't bring a removed queue back" {
  set_time_limit(120s)
  (first, second) = (open_two_queues(), open_tab("/queues/1/mornings/3"))
  remove(first, 2)
  make_call(second, :sail, 90)
  first.reload()
  second.visit("/")
  for tab in [first, second] {
    expect latest(tab) == ["Queue 1"] and queue_rows(tab)[0].mornings == "3 of 14"
  }
}

test "a removal that this tab hadn't heard of outlasts its own calls and removals" {
  set_time_limit(120s)
  tab = open_tab("/queues/1/mornings/2")
  save_queues(tab, like_queues(12, [stayed]))
  save_removals(tab, removals_text([12]), is_heard: false)
  make_call(tab, :stay, 50)
  tab.click("Sail or Stay Ashore")
  expect saved_removals(tab) == removals_text([12])
  save_removals(tab, removals_text([12, 11]), is_heard: false)
  remove(tab, 10)
  tab.reload()
  expect latest(tab) == [9, 8, 7, 6, 5, 4, 3, 2, 1].map(number => "Queue {number}")
}

test "two tabs can be asking at once, about the same queue or different ones" {
  set_time_limit(120s)
  (first, second, other_queue) = (open_two_queues(), open_tab("/"), each(1, 2))
  first.click("Remove queue 2")
  second.click("Remove queue {other_queue}")
  first.click("Remove it")
  second.click("Remove it")
  for tab in [first, second] {
    expect latest(tab).join(", ") == if other_queue == 2 { "Queue 1" } else { "" }
  }
}

test "removing leaves every saved call as it was, and she can't make one again" {
  set_time_limit(120s)
  tab = open_two_queues()
  save_answers(tab, [sailed], queue: 3, book: :before_buoy)
  before = todays_books.map(book => saved_text(tab, book))
  remove(tab, 1)
  remove(tab, 3)
  expect todays_books.map(book => saved_text(tab, book)) == before
  tab.visit("/queues/1/mornings/2")
  expect tab.texts(css(".sum dd")) == ["+16", "−36", "−20"] and tab.count(css("form")) == 0
}

test "if the removals can't be read, no queue is lost, and she can remove one again" {
  tab = open_tab("/")
  save_answers(tab, [stayed])
  save_removals(tab, each("nonsense", removals_text([0])))
  expect latest(tab) == ["Queue 1"]
  remove(tab, 1)
  tab.reload()
  expect latest(tab).is_empty()
}

test "the keyboard can remove every queue, and keeps its place" {
  set_time_limit(120s)
  tab = open_two_queues()
  tab.focus("Queue 2")
  for key in ["tab", "enter"] { tab.press(key) }
  expect tab.is_focused("Keep it")
  for key in ["tab", "enter"] { tab.press(key) }
  expect latest(tab) == ["Queue 1"] and tab.is_focused(css("#history .data-table"))
  tab.focus("Queue 1")
  for key in ["tab", "space", "tab", "space"] { tab.press(key) }
  expect latest(tab).is_empty() and tab.is_focused(css("main"))
}

test "the keyboard keeps its place among the earlier queues too" {
  set_time_limit(120s)
  tab = open_tab("/")
  save_queues(tab, like_queues(12, [stayed]))
  tab.click("Earlier queues")
  for key in ["tab", "tab", "enter", "tab", "enter"] { tab.press(key) }
  expect tab.texts(css(".earlier a")) == ["Queue 1"] and tab.is_focused(css(".earlier"))
  for key in ["tab", "tab", "enter", "tab", "enter"] { tab.press(key) }
  expect tab.count(css(".earlier")) == 0 and tab.is_focused(css("#history"))
}

test "a finger can remove a queue from either list on a small phone" {
  set_time_limit(120s)
  tab = open_blank_tab()
  tab.add_touch_screen()
  tab.resize(340, 700)
  tab.visit("/")
  save_queues(tab, like_queues(12, [stayed]))
  tab.tap("Earlier queues")
  expect not tab.overflows_horizontally(css("html"))
  for target in ["Remove queue 2", "Remove it", "Remove queue 12", "Remove it"] { tab.tap(target) }
  expect latest(tab) == [11, 10, 9, 8, 7, 6, 5, 4, 3, 1].map(number => "Queue {number}")
}

type NextCall = first | second | before_buoy

test "looking at a removed queue leaves it removed, and a new call puts it back in its place" {
  set_time_limit(120s)
  (tab, next) = (open_tab("/queues/1/mornings/2"), each(NextCall.all))
  match next {
    :first => save_answers(tab, [stayed])
    :second => save_answers(tab, [stayed, called(:delay, 50)])
    :before_buoy => save_answers(tab, [stayed], book: :before_buoy)
  }

  expect tab.count(css("#removed")) == 0
  for queue in [2, 3] { make_call(open_tab("/queues/{queue}/mornings/1"), :stay, 50) }
  home = open_tab("/")
  remove(home, 1)
  remove(home, 3)
  for address in ["/queues/1/report", "/queues/1/mornings/1", "/queues/1/mornings/2"] {
    tab.visit(address)
  }

  expect latest(home) == ["Queue 2"]
  expect tab.has_text(css("#removed"), "making another puts it back")
  if next == :second { call_again(tab, :go, 50) } else { make_call(tab, :stay, 50) }
  expect tab.count(css("#removed")) == 0
  home.reload()
  expect latest(home) == ["Queue 2", "Queue 1"]
}

test "a call that comes too late doesn't put a queue back" {
  (tab, book) = (open_tab("/queues/1/mornings/2"), each(todays_books))
  save_answers(tab, [stayed], book: book)
  save_removals(tab, removals_text([1]))
  save_answers(tab, [stayed, stayed], book: book, is_heard: false)
  make_call(tab, :sail, 50)
  tab.visit("/")
  expect latest(tab).is_empty()
}

test "nor does one from a tab that hadn't heard of the removal" {
  tab = open_tab("/queues/1/mornings/2")
  save_answers(tab, [stayed])
  save_removals(tab, removals_text([1]), is_heard: false)
  make_call(tab, :sail, 50)
  tab.visit("/")
  expect latest(tab).is_empty()
}
