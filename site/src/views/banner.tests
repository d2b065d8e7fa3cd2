import test_tabs { css, open_tab, wait }
import ../testing/playing { delay, make_call, make_call_and_watch, open_morning }

with test_tabs

test "the grade comes at once, and the outcome after the day has played out" {
  set_time_limit(120s)
  tab = open_tab("/queues/1/mornings/1")
  tab.set_frame_rate(10)
  expect tab.texts(css("h1")) == ["Repair the service lift"]
  expect tab.is_visible("Morning 1 of 14 · Thyborøn to Skarvflak, turbine K09")
  make_call_and_watch(tab, :sail, 80)
  expect tab.texts(css(".debrief h2")) == ["The best call"]

  wait(2400ms)
  expect tab.texts(css(".instruments dd")) == ["12:00", "0.97 m", "6.4 m/s"]
  expect (tab.attribute(css(".berth"), "style") else "").contains("left: 100")
  expect tab.count(css(".near .is-turning")) == 0

  // The line has the readings from 06:00 to 12:00, and the point that it has got to.
  expect (tab.attribute(css(".plot-waves .actual .bold"), "points") else "").split(' ').list().size
    == 8
  expect tab.count(css(".is-actual")) == 0

  wait(3s)
  expect tab.texts(css(".debrief h2")) == ["The best call", "Earned"]
  expect tab.count(css(".near .is-turning")) == 1 and tab.count(css(".alarm")) == 0
}

test "a failed trip raises the alarm, and leaves the turbine stopped" {
  tab = open_morning(10)
  make_call(tab, :sail, 80)
  expect tab.count(css(".near .is-turning")) == 0 and tab.count(css(".alarm")) == 1
}

test "a skipped day stays skipped" {
  tab = open_tab("/queues/1/mornings/1")
  make_call(tab, :sail, 80)
  wait(1s)
  expect tab.is_visible("Next morning")
}

test "a reload in the middle of the day keeps the call, and shows its outcome" {
  tab = open_tab("/queues/1/mornings/1")
  delay(tab, 80)
  for target in ["Go at 09:00", "80%", "Make the call"] { tab.click(target) }
  wait(1s)
  expect tab.is_visible("Skip to the evening")
  tab.reload()
  expect tab.texts(css(".debrief h2"))
    == ["A weak call, by 23 points", "The best call", "Got away with it"]
  expect tab.attribute("Leaving 09:00", "aria-selected") == "true"
}
