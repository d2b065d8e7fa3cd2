import test_tabs { BrowserTab, css, open_tab }
import ../testing/playing { heights, make_call, play }
import ../testing/saved { called, save_answers, waited }

with test_tabs

test "a traced run is picked out on both charts, with its peaks for the trip that's showing" {
  tab = open_tab("/queues/1/mornings/1")
  tab.click("Run 1")
  expect heights(tab, ".plot-waves .traced .bold")
    == [106, 105, 104, 103, 108, 118, 133, 148, 162, 176, 188, 197, 198, 198, 196]
  expect heights(tab, ".plot-wind .traced .bold")
    == [61, 60, 60, 59, 62, 69, 78, 88, 93, 94, 94, 98, 103, 108, 110]
  expect tab.texts(css(".readout"))
    == ["Run 1 peaks at 1.62 m in the transfers, 1.88 m for the boat and 9.3 m/s at the turbine."]
  tab.click("Leaving 09:00")
  expect tab.texts(css(".readout"))
    == ["Run 1 peaks at 1.97 m in the transfers, 1.98 m for the boat and 9.8 m/s at the turbine."]
}

test "the weather and the runs' outcomes show only after the call" {
  tab = open_tab("/queues/1/mornings/1")
  giveaways = [".actual", ".is-actual", ".plot-waves .is-failing", "[data-outcome=works]"]
  tab.click("Sail at 06:00")
  expect giveaways.map(selector => tab.count(css(selector))) == [0, 0, 0, 0]
  make_call(tab, :sail, 70)
  expect giveaways.map(selector => tab.count(css(selector))) == [2, 1, 5, 15]
  expect tab.texts(css(".is-actual")) == ["9"]
  expect heights(tab, ".plot-waves .actual .bold")
    == [89, 89, 89, 90, 90, 92, 97, 104, 114, 125, 136, 145, 148, 152, 152]
  tab.click("Leaving 09:00")
  expect giveaways.map(selector => tab.count(css(selector))) == [2, 1, 12, 8]
}

test "the weather is the same whatever she calls" {
  tab = open_tab("/queues/1/mornings/1")
  play(tab, each(called(:stay, 20), waited(20, :go, 20), waited(20, :stand_down, 20)))
  expect tab.texts(css(".is-actual")) == ["9"]
  expect tab.texts(css(".readout"))[0].starts_with("Run 9, in yellow, is what happened.")
}

test "a run that was picked by keyboard can be let go, to read what happened" {
  tab = open_tab("/queues/1/mornings/1")
  tab.press_in("Run 3", "space")
  make_call(tab, :sail, 70)
  tab.press_in("Run 3 fails", "escape")
  expect tab.texts(css(".readout"))[0].starts_with("Run 9, in yellow, is what happened.")
}

fn trace_shown(tab: BrowserTab) -> (Text?, List<Text>) {
  line = ".plot-waves .traced .bold"
  points = if tab.count(css(line)) > 0 { tab.attribute(css(line), "points") } else { none }
  (points, tab.texts(css(".readout")))
}

test "on every screen with a chart, the keyboard can trace and untrace as the mouse can" {
  set_time_limit(120s)
  tab = open_tab(each("/", "/queues/1/mornings/1", "/queues/1/mornings/2"))
  save_answers(tab, [called(:sail, 70)])
  untraced = trace_shown(tab)
  for run in 1..=20 {
    tab.fire_event(css(".plot-waves .handles polyline:nth-of-type({run})"), "pointerenter")
    by_mouse = trace_shown(tab)
    expect by_mouse != untraced
    radio = css(".runs label:nth-of-type({run}) input")
    tab.press_in(radio, "escape")
    expect trace_shown(tab) == untraced
    tab.press_in(radio, "space")
    expect trace_shown(tab) == by_mouse
  }
}
