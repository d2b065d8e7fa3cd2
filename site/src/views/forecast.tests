import test_tabs { BrowserTab, css, open_tab }
import ../rules/queue { deal }

with test_tabs

fn number_at(tab: BrowserTab, selector: Str, attribute: Str) -> Int {
  (tab.attribute(css(selector), attribute) else "").to_int()
    else panic("{selector} has no {attribute}")
}

// Looks only at what's drawn, as a person would.
fn enters_the_red(tab: BrowserTab, plot: Str, run: Int) -> Bool {
  line = tab.attribute(css("{plot} .run:nth-of-type({run})"), "points") else panic("no such run")
  heights =
    line.split(' ').list().map(point => (point.cut(',').1 else "").to_int() else panic("no height"))
  for position in 1..=tab.count(css("{plot} .zone")) {
    zone = "{plot} .zone:nth-of-type({position})"
    from = number_at(tab, zone, "x")
    floor = number_at(tab, zone, "y")
    if heights[from..=from + number_at(tab, zone, "width")].any(height => height > floor) {
      return true
    }
  }

  false
}

fn runs_that_look_workable(tab: BrowserTab) -> Int {
  if tab.count(css(".deadline.is-missed")) > 0 { return 0 }
  List
    .filled_by(20, index => index + 1)
    .count(
      run => not enters_the_red(tab, ".plot-waves", run)
        and not enters_the_red(tab, ".plot-wind", run)
    )
}

test "the job, its limits and its timetable are shown" {
  tab = open_tab("/queues/1/mornings/1")
  expect tab.texts(css(".job dd")) == ["4 h", "2 h", "≤ 1.50 m", "≤ 2.00 m", "≤ 10 m/s", "20:00"]
  expect tab.texts(css(".limit-label"))
    == ["2.00 m", "1.50 m", "2.00 m", "1.50 m", "2.00 m", "10 m/s"]
  tab.click("Leaving 09:00")
  expect tab.texts(css(".leg")) == [
    "Out 09:00 to 11:00",
    "Up 11:00 to 12:00",
    "Job 12:00 to 16:00",
    "Down 16:00 to 17:00",
    "Home 17:00 to 19:00",
  ]
  expect tab.is_visible("Home by 20:00")
}

test "the lines that stay out of the red are the runs that the grade counts" {
  number = each(1..=14)
  morning = deal(1).morning(number - 1)
  tab = open_tab("/queues/1/mornings/{number}")
  expect runs_that_look_workable(tab) == morning.briefing.workable_runs(:early)
  tab.click("Leaving {morning.setting.clock(3)}")
  expect runs_that_look_workable(tab) == morning.briefing.workable_runs(:late)
}
