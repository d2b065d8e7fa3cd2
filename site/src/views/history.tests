import test_tabs { BrowserTab, css, open_tab }
import ./playing { called, make_call, play, save_answers, waited }

with test_tabs

const stay = `{"call":"stay","confidence":50}`

fn remove(tab: BrowserTab, queue: Int) {
  tab.click("Remove queue {queue}")
  tab.click("Remove it")
}

fn latest(tab: BrowserTab) -> List<Text> { tab.texts(css("#history .row-link")) }

fn big_button(tab: BrowserTab) -> Text { tab.texts(css(".start")).join(" and ") }

// She has answered two mornings of queue 1, and then one of queue 2.
fn open_two_queues() -> BrowserTab {
  tab = open_tab("/queues/1/mornings/1")
  make_call(tab, :sail, 80)
  tab.click("Next morning")
  play(tab, waited(50, :stand_down, 90))
  tab.visit("/queues/2/mornings/1")
  make_call(tab, :stay, 50)
  tab.visit("/")
  tab
}

fn save_twelve_queues(tab: BrowserTab) {
  queues = List.filled_by(12, index => "[{index + 1},[{stay}]]")
  tab.store(:unsent, "logbook-with-buoy", `{"queues":[` + queues.join(",") + "]}")
}

test "a removed queue leaves the table and the big button, and the other keeps its scores" {
  set_time_limit(120s)
  tab = open_two_queues()
  expect big_button(tab) == "Carry on with morning 2"
  remove(tab, 2)
  expect tab.texts(css("#history tbody td"))
    == ["Queue 1", "2 of 14", "2", "+1.7", "+41", "+39", "Remove"]
  expect big_button(tab) == "Carry on with morning 3"
  screen = tab.screen()
  tab.reload()
  expect tab.screen() == screen
  tab.click("Carry on with morning 3")
  expect tab.address() == "/queues/1/mornings/3"
}

test "she's asked first, and can keep the queue" {
  set_time_limit(120s)
  tab = open_two_queues()
  tab.click("Remove queue 2")
  expect tab.is_visible("Remove queue 2?")
  expect tab.texts(css("dialog button")).sorted() == ["Keep it", "Remove it"]
  if each(true, false) { tab.click("Keep it") } else { tab.press("escape") }
  expect not tab.is_visible("Remove queue 2?") and tab.is_focused("Remove queue 2")
  expect latest(tab) == ["Queue 2", "Queue 1"] and big_button(tab) == "Carry on with morning 2"
}

test "a finished queue can be removed too, and with none left the screen is a first visit's" {
  set_time_limit(120s)
  tab = open_tab("/")
  first_visit = tab.screen()
  finished = List.filled(14, stay).join(",")
  tab.store(:unsent, "logbook-with-buoy", `{"queues":` + "[[2,[{stay}]],[1,[{finished}]]]}")
  expect big_button(tab) == "Carry on with morning 2"
  remove(tab, 2)
  expect big_button(tab) == "Start a new queue" and tab.is_visible("Your latest queues")
  remove(tab, 1)
  expect not tab.is_visible("Your latest queues") and tab.screen() == first_visit
}

test "an earlier queue moves up into the table, and one can be removed from where it is" {
  set_time_limit(120s)
  tab = open_tab("/")
  save_twelve_queues(tab)
  remove(tab, 7)
  expect latest(tab) == [12, 11, 10, 9, 8, 6, 5, 4, 3, 2].map(number => "Queue {number}")
  tab.click("Earlier queues")
  expect tab.texts(css("#history details a")) == ["Queue 1"]
  remove(tab, 1)
  expect not tab.is_visible("Earlier queues") and latest(tab).size == 10
  tab.click("Carry on with morning 2")
  expect tab.address() == "/queues/12/mornings/2"
}

test "a queue from before the buoy can be removed, wherever it was saved" {
  tab = open_tab("/")
  tab.store(each(:local, :unsent), "logbook", `{"queues":` + "[[1,[{stay}]]]}")
  save_answers(tab, [called(:stay, 50)], queue: 2)
  remove(tab, 1)
  expect latest(tab) == ["Queue 2"]
  tab.reload()
  expect latest(tab) == ["Queue 2"]
}

test "a call in another tab doesn't bring a removed queue back" {
  set_time_limit(120s)
  (first, second) = (open_two_queues(), open_tab("/queues/1/mornings/3"))
  remove(first, 2)
  make_call(second, :sail, 90)
  first.reload()
  second.visit("/")
  for tab in [first, second] {
    expect latest(tab) == ["Queue 1"] and tab.texts(css("#history tbody td"))[1] == "3 of 14"
  }
}
