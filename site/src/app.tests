import test_tabs { css, open_tab }
import ./testing/playing { delay, make_call }
import ./testing/saved { called, logbook_text, save_answers, saved_text, stayed, waited }
import ./testing/tables { latest }

with test_tabs

test "README.md's example plays as it says" {
  tab = open_tab("/queues/1/mornings/1")
  for target in ["Sail at 06:00", "80%", "Make the call", "Skip to the evening"] {
    tab.click(target)
  }

  expect tab.texts(css(".debrief h2")) == ["The best call", "Earned"]
  expect tab.texts(css(".is-chosen .support")) == ["15 of 20"]
  expect tab.texts(css(".sum dd")) == ["+25", "+75", "+100"]
}

test "an address that isn't a morning leads back to the start" {
  for address in ["/nowhere", "/queues/0/mornings/1", "/queues/1/mornings/15"] {
    expect open_tab(address).texts(css("h1")) == ["That's off the chart"]
  }
}

test "a double click on the button makes one call" {
  tab = open_tab("/queues/1/mornings/1")
  tab.click("Stay ashore")
  tab.click("50%")
  tab.double_click("Make the call")
  expect saved_text(tab, :with_buoy) == logbook_text([(1, [stayed])])
  expect tab.address() == "/queues/1/mornings/1"
}

test "going back shows the debrief, and not a second chance" {
  tab = open_tab("/queues/1/mornings/1")
  make_call(tab, :stay, 50)
  tab.click("Next morning")
  tab.back()
  expect tab.texts(css(".debrief h2")) == ["A weak call, by 25 points", "Misjudged"]
  expect tab.count(css("form")) == 0
}

test "two tabs on different queues both keep their answers" {
  (one, two) = (open_tab("/queues/1/mornings/1"), open_tab("/queues/2/mornings/1"))
  make_call(one, :stay, 50)
  make_call(two, :sail, 60)
  one.visit("/")
  expect latest(one) == ["Queue 2", "Queue 1"]
}

test "with reduced motion, the outcome comes at once" {
  set_time_limit(120s)
  tab = open_tab("/queues/1/mornings/1")
  tab.set_reduced_motion(true)
  tab.click("Stay ashore")
  tab.click("50%")
  tab.click("Make the call")
  expect tab.is_visible("Next morning")
}

test "every screen fits a small phone" {
  set_time_limit(120s)
  tab = open_tab("/")
  tab.resize(340, 700)
  save_answers(tab, List.filled(13, waited(50, :stand_down, 50)))
  for address in ["/", "/queues/1/mornings/6", "/queues/1/mornings/14", "/queues/1/report"] {
    tab.visit(address)
    expect not tab.overflows_horizontally(css("html"))
  }

  tab.visit("/queues/2/mornings/1")
  delay(tab, 50)
  expect not tab.overflows_horizontally(css("html"))
}

test "clicking about at random breaks nothing" {
  set_time_limit(120s)
  tab = open_tab(each("/", "/queues/1/mornings/9", "/queues/1/report"))
  save_answers(tab, List.filled(8, called(:sail, 50)) + List.filled(each(0, 1), called(:delay, 50)))
  tab.run_random_steps(60)
}
