import test_tabs { BoundingBox, BrowserTab, css, open_tab }
import ../rules/dealer { deal }
import ../rules/logbook { Answer, Progress }
import ../testing/playing { heights, make_call, open_morning }
import ../testing/saved { save_answers, stayed }

with test_tabs

fn number_at(tab: BrowserTab, selector: Str, attribute: Str) -> Int {
  (tab.attribute(css(selector), attribute) else "").to_int()
    else panic("{selector} has no {attribute}")
}

// Says for each run whether its line enters a red zone, going only by what's drawn.
fn enters_the_red(tab: BrowserTab, plot: Str) -> List<Bool> {
  zones = List.filled_by(tab.count(css("{plot} .zone")), index => {
    zone = "{plot} .zone:nth-of-type({index + 1})"
    (number_at(tab, zone, "x"), number_at(tab, zone, "width"), number_at(tab, zone, "y"))
  })

  List.filled_by(20, index => {
    line = heights(tab, "{plot} .run:nth-of-type({index + 1})")
    zones.any(((from, hours, limit)) => line[from..=from + hours].any(height => height > limit))
  })
}

fn runs_that_look_workable(tab: BrowserTab) -> Int {
  if tab.count(css(".deadline.is-missed")) > 0 { return 0 }
  (waves, wind) = (enters_the_red(tab, ".plot-waves"), enters_the_red(tab, ".plot-wind"))
  List.filled_by(20, run => waves[run] or wind[run]).count(is_red => not is_red)
}

test "the job, its limits and its timetable are shown" {
  tab = open_tab("/queues/1/mornings/1")
  expect tab.texts(css(".job dd")) == ["4 h", "2 h", "≤ 1.50 m", "≤ 2.00 m", "≤ 10 m/s", "20:00"]
  expect tab.texts(css(".limit-label"))
    == ["2.00 m", "1.50 m", "2.00 m", "1.50 m", "2.00 m", "10 m/s"]
  tab.click("Leaving 09:00")
  expect tab.texts(css(".leg")) == [
    "Out 09:00 to 11:00",
    "Up 11:00 to 12:00",
    "Job 12:00 to 16:00",
    "Down 16:00 to 17:00",
    "Home 17:00 to 19:00",
  ]
  expect tab.is_visible("Home by 20:00")
}

test "each morning's card and labels have that morning's own job and limits" {
  set_time_limit(120s)
  queue = deal(1)
  for index in 0..14 {
    Morning { setting, briefing, .. } = queue.morning(index)
    Job { passage_hours, work_hours, limits } = briefing.job
    (transfer, boat) = (words.metres(limits.transfer_waves), words.metres(limits.boat_waves))
    (wind, home_by) = (words.wind_speed(limits.wind), setting.clock(limits.home_by))
    tab = open_morning(index + 1)
    expect tab.texts(css(".job dd"))
      == ["{work_hours} h", "{passage_hours} h", "≤ {transfer}", "≤ {boat}", "≤ {wind}", home_by]
    expect tab.texts(css(".limit-label")) == [boat, transfer, boat, transfer, boat, wind]
    expect tab.texts(css(".deadline"))[0].ends_with("Home by {home_by}")
    tab.close()
  }
}

test "the lines that stay out of the red are the runs that the grade counts" {
  set_time_limit(300s)
  (tab, queue) = (open_tab("/"), deal(1))
  for index in 0..14 {
    morning = queue.morning(index)
    tab.visit("/queues/1/mornings/{index + 1}")
    expect runs_that_look_workable(tab) == morning.briefing.workable_runs(:early)
    tab.click("Leaving {morning.setting.clock(3)}")
    expect runs_that_look_workable(tab) == morning.briefing.workable_runs(:late)
    make_call(tab, :stay, 50)
  }
}

fn is_near(a: F64, b: F64) -> Bool { (a - b).abs() <= 2.0 }

test "the timeline and the axes line up with the drawing" {
  set_time_limit(120s)
  tab = open_tab("/queues/1/mornings/1")
  zone = tab.bounding_box(css(".plot-waves .zone:nth-of-type(4)"))
  leg = tab.bounding_box(css(".leg-transfer_down"))
  expect is_near(leg.x, zone.x) and is_near(leg.width, zone.width)

  one_o_clock = tab.bounding_box(css(".hours span", text: "13:00"))
  expect is_near(one_o_clock.x + one_o_clock.width / 2.0, zone.x)

  limit = tab.bounding_box(css(".plot-waves .tick", text: "1.50 m"))
  expect is_near(limit.y + limit.height / 2.0, zone.y + zone.height)

  wind_zone = tab.bounding_box(css(".plot-wind .zone"))
  ticks = ["8 m/s", "12 m/s"].map(text => tab.bounding_box(css(".plot-wind .tick", text: text)))
  ten_metres_a_second = (ticks[0].y + ticks[1].y + ticks[0].height) / 2.0
  expect is_near(ten_metres_a_second, wind_zone.y + wind_zone.height)

  deadline = tab.bounding_box(css(".deadline"))
  evening = tab.bounding_box(css(".hours span", text: "20:00"))
  expect is_near(deadline.x + deadline.width, evening.x + evening.width / 2.0)
}

// The page deals in JavaScript and this test doesn't, so it also shows that the two agree.
test "a six-digit queue's charts have the dealt readings, and its morning has the dealt weather" {
  set_time_limit(120s)
  number = each(100_000, 999_999)
  tab = open_tab("/queues/{number}/mornings/1")
  review = deal(number)
    .reviews(Progress { rules: :with_buoy, answers: [Answer { call: :sail, confidence: 20 }] })[0]
  for index, run in review.morning.briefing.runs {
    expect heights(tab, ".plot-waves .run:nth-of-type({index + 1})") == run.waves
    expect heights(tab, ".plot-wind .run:nth-of-type({index + 1})") == run.wind
  }

  make_call(tab, :sail, 20)
  expect heights(tab, ".plot-waves .actual .bold") == review.weather().waves
  expect heights(tab, ".plot-wind .actual .bold") == review.weather().wind
}

test "a repeat's charts have the dealt readings too" {
  set_time_limit(120s)
  number = each(1, 999_999)
  (tab, queue) = (open_tab("/"), deal(number))
  save_answers(tab, List.filled(14, stayed), queue: number)

  // The last repeat's lines rest on every draw before them.
  puzzles = List.filled_by(14, index => queue.morning(index).puzzle)
  last = List
      .filled_by(14, index => index)
      .last_where(index => puzzles[..index].has(puzzles[index]))
    else panic("there are repeats")
  tab.visit("/queues/{number}/mornings/{last + 1}")
  for index, run in queue.morning(last).briefing.runs {
    expect heights(tab, ".plot-waves .run:nth-of-type({index + 1})") == run.waves
    expect heights(tab, ".plot-wind .run:nth-of-type({index + 1})") == run.wind
  }
}

// A line's box takes in its stroke, which may hang over the edge.
fn is_inside(part: BoundingBox, whole: BoundingBox) -> Bool {
  whole.x - 2.0 <= part.x
    and part.x + part.width <= whole.x + whole.width + 2.0
    and whole.y - 2.0 <= part.y
    and part.y + part.height <= whole.y + whole.height + 2.0
}

// On this morning, every run's wind is far below the limit.
const calm_wind = "/queues/4711/mornings/1"

test "every run and every limit lands within its chart, on a desktop and on a phone" {
  set_time_limit(120s)
  tab = open_tab(calm_wind)
  for width in [1280, 340] {
    tab.resize(width, 800)
    for (plot, limits) in [(".plot-waves", 5), (".plot-wind", 1)] {
      chart = tab.bounding_box(css("{plot} svg"))
      expect chart.height >= 150.0 and chart.x >= 0.0 and chart.x + chart.width <= F64(width)
      for (part, count) in [
        (".run", 20),
        (".limit", limits),
        (".zone", limits),
        (".limit-label", limits),
      ] {
        boxes = tab.bounding_boxes(css("{plot} {part}"))
        expect boxes.size == count and boxes.all(box => is_inside(box, chart))
      }

      // Each limit's line runs along the foot of a red zone that's tall enough to see.
      lines = tab.bounding_boxes(css("{plot} .limit"))
      for index, zone in tab.bounding_boxes(css("{plot} .zone")) {
        line = lines[index]
        expect zone.height >= 10.0 and is_near(line.y + line.height / 2.0, zone.y + zone.height)
      }
    }
  }
}

// On this morning, the highest runs reach 4.37 m and 21.5 m/s.
const wild_evening = "/queues/155/mornings/1"

// The drawing is upside down, so its box starts at minus the top reading.
fn top_of(tab: BrowserTab, plot: Str) -> Int {
  box = tab.attribute(css("{plot} svg"), "viewBox") else panic("{plot} has no box")
  -(box.split(' ').list()[1].to_int() else panic("{box} has no top"))
}

test "a wild run leaves by the top, and can still be counted and traced" {
  tab = open_tab(wild_evening)
  for (plot, top, highest) in [(".plot-waves", 225, 437), (".plot-wind", 160, 215)] {
    expect top_of(tab, plot) == top
    lines = List.filled_by(20, index => heights(tab, "{plot} .run:nth-of-type({index + 1})"))
    wildest = lines.find_where(line => line.max() == highest) else panic("no line is that high")
    tab.click("Run {wildest + 1}")
    expect heights(tab, "{plot} .traced .bold") == lines[wildest]
  }

  expect runs_that_look_workable(tab) == 8
  make_call(tab, :sail, 40)
  expect tab.texts(css(".is-chosen .support")) == ["8 of 20"]
}

test "a traced run's peaks are its true ones, even above the chart" {
  tab = open_tab(wild_evening)
  runs = deal(155).morning(0).briefing.runs
  wildest = runs.find_where(run => run.waves.has(437)) else panic("no run is that high")
  tab.click("Leaving 10:00")
  tab.click("Run {wildest + 1}")
  expect tab.has_text(css(".readout"), "4.37 m for the boat")
}

test "a tick on the wind chart's top edge keeps clear of any at the foot of the wave chart" {
  set_time_limit(120s)
  tab = open_tab(wild_evening)
  waves = tab.bounding_box(css(".plot-waves svg"))
  tick = tab.bounding_box(css(".plot-wind .tick", text: "16 m/s"))
  expect waves.y + waves.height + tick.height / 2.0 <= tick.y
}
