import test_tabs { BrowserTab, css, open_tab, role }
import ../rules/logbook { Answer }
import ../testing/playing { go_to, heights, make_call, play }
import ../testing/saved { called, sailed, save_answers, stayed, waited }
import ../testing/tables { LogRow, log_rows, queue_rows }

with test_tabs

// The figures below were worked out by hand, from queue 1's table in queue.tests.
//   Morning   1    2   3    4   5   6   7    8   9   10   11  12    13   14
//   Worth     25   0   55 -155  80   0   0  -80  52   55   52 -60    0  100
//   Best      25   0   55   52 100   0  25    0  52   55   52   0    0  100
//   Points   100   0  100 -200  80   0   0  100  80 -200   80 -200   0  100
//   Chance    75  50   85   15 100  50  25   40  90   85   90  50   50  100
const fortnight: List<Answer> = [
  called(:sail, 90), called(:stay, 70), called(:sail, 90), called(:sail, 60), called(:delay, 100),
  called(:stay, 80), called(:stay, 50), called(:sail, 70), called(:delay, 80), called(:sail, 100),
  called(:delay, 90), called(:delay, 60), called(:stay, 40), called(:sail, 100),
]

// The figures for this one are the owner's.
const careful_fortnight: List<Answer> = [
  called(:sail, 80), called(:stay, 60), called(:sail, 50), called(:delay, 90), called(:delay, 100),
  called(:stay, 60), called(:stay, 40), called(:stay, 60), called(:delay, 90), called(:sail, 90),
  called(:delay, 100), called(:stay, 60), called(:stay, 50), called(:sail, 100),
]

fn report_on(answers: [Answer]) -> BrowserTab {
  tab = open_tab("/queues/1/report")
  save_answers(tab, answers, book: :before_buoy)
  tab
}

test "an old queue's whole fortnight leads to a report that separates judgment from luck" {
  set_time_limit(120s)
  tab = open_tab("/queues/1/mornings/2")
  save_answers(tab, fortnight[..1], book: :before_buoy)
  for index, answer in fortnight[1..] {
    play(tab, answer)
    tab.click(if index < 12 { "Next morning" } else { "See your report" })
  }

  expect tab.texts(css("h1")) == ["9 sound calls out of 14, and luck cost you 84 points"]
  expect tab.texts(css("#luck h2")) == ["Your calls were worth +124, of a possible +516"]
  expect tab.texts(css("#luck dd")) == ["+124", "−84", "+40"]
  expect tab.is_visible("Start a new queue")
}

test "a fortnight that was saved before repeats had lines of their own keeps its marks" {
  tab = report_on(careful_fortnight)
  expect tab.texts(css("h1")) == ["12 sound calls out of 14, and luck cost you 51 points"]
  expect tab.texts(css("#luck dd")) == ["+471", "−51", "+420"]
  expect tab.texts(css("#days h2")) == ["You missed 3 of 10 workable days"]
  expect tab.count(css("[role=alert]")) == 0
}

test "the chart has the running totals" {
  tab = report_on(fortnight[..5])
  expect heights(tab, "polyline.judgment") == [0, 25, 25, 80, -75, 5]
  expect heights(tab, "polyline.points") == [0, 100, 100, 200, 0, 80]
  expect heights(tab, "polyline.best") == [0, 25, 25, 80, 132, 232]
  expect tab.texts(css("h1")) == ["3 sound calls out of 5, and luck gave you 75 points"]
}

test "each morning is filed by its call and its result, and can be looked at again" {
  tab = report_on(fortnight)
  expect tab.texts(css(".verdict-earned a")) == ["1", "2", "3", "6", "9", "11", "14"]
  expect tab.texts(css(".verdict-unlucky a")) == ["10"]
  expect tab.texts(css(".verdict-fair_caution a")) == ["13"]
  expect tab.texts(css(".verdict-lucky a")) == ["8"]
  expect tab.texts(css(".verdict-too_cautious a")) == ["5"]
  expect tab.texts(css(".verdict-misjudged a")) == ["4", "7", "12"]
  expect tab.texts(css("#verdicts dt"))
    == ["Going out on poor odds", "Staying in on good odds", "Leaving at the wrong time"]
  expect tab.texts(css("#verdicts dd")) == ["140", "25", "227"]
  tab.click("Look back at morning 10")
  expect tab.texts(css(".debrief h2")) == ["The best call", "Unlucky"]
}

test "the boxes, the log and each debrief agree on the verdicts" {
  set_time_limit(120s)
  tab = report_on(careful_fortnight)
  boxes: List<(Text, List<Int>)> = [
    ("Earned", [1, 2, 3, 4, 6, 9, 11, 12, 14]),
    ("Unlucky", [10]),
    ("Got away with it", []),
    ("Misjudged", [7]),
    ("Too cautious", [5]),
    ("Fair caution", [8, 13]),
  ]
  expect tab.texts(css(".verdicts h3")) == boxes.map(box => box.0)
  expect tab.texts(css(".verdicts small"))[4..] == [
    "A weak call that came off, with nothing risked",
    "A sound call to stay, when a trip would have worked",
  ]
  for index, (_, mornings) in boxes {
    expect tab.texts(css(".verdicts > :nth-child({index + 1}) a"))
      == mornings.map(number => "{number}")
  }

  log = log_rows(tab)
  for (verdict, mornings) in boxes {
    for number in mornings {
      tab.visit("/queues/1/mornings/{number}")
      expect log[number - 1].verdict == verdict and tab.texts(css(".verdict")) == [verdict]
    }
  }
}

test "overconfidence is measured against the forecast" {
  tab = report_on(fortnight)
  expect tab.texts(css("#confidence h2")) == ["Overconfident, by 12.5 percentage points"]
  expect tab.texts(css("#confidence dd")) == ["77.1%", "64.6%", "64.3%"]
  expect tab.count(css(".gap.is-over")) == 9
  styles = [".said", ".chance", ".gap"].map(
    mark => tab.attribute(css(".gauge:nth-of-type(4) {mark}"), "style") else ""
  )
  expect styles == ["bottom: 60%;", "bottom: 15%;", "bottom: 15%; height: 45%;"]
}

// She says 1070 in all against the forecast's 990. Whole percents would be 76 and 71, only 5 apart.
test "an average that's 5.7 points above the forecast's is overconfident" {
  tab = report_on([
    called(:sail, 80), called(:stay, 60), called(:sail, 90), called(:delay, 90), called(:sail, 100),
    called(:stay, 60), called(:stay, 40), called(:stay, 60), called(:delay, 90), called(:sail, 90),
    called(:delay, 100), called(:stay, 60), called(:stay, 50), called(:sail, 100),
  ])
  expect tab.texts(css("#confidence h2")) == ["Overconfident, by 5.7 percentage points"]
  expect tab.texts(css("#confidence dd"))[..2] == ["76.4%", "70.7%"]
  tab.visit("/")
  expect queue_rows(tab)[0].overconfidence == "+5.7"
}

test "the other findings on confidence have their own words" {
  expect report_on([called(:sail, 50)]).is_visible("Underconfident, by 25 percentage points")
  expect report_on([called(:sail, 80)]).is_visible("Your confidence matched the forecast")
  expect report_on([called(:sail, 100), called(:stay, 30)])
    .is_visible("Right on average, but typically out by 22.5 percentage points")
}

test "missed days are split by whether the call was sound" {
  tab = report_on(fortnight)
  expect tab.texts(css("#days h2")) == ["You missed 3 of 10 workable days"]
  expect tab.texts(css("#days dd")) == ["7", "2", "1", "4"]
  expect tab.texts(css("a.day-missed_on_weak_call")) == ["4", "7"]
  expect tab.texts(css("a.day-missed_on_sound_call")) == ["13"]
  expect tab.has_text(css("#days"), "You sent the crew on 3 trips that failed.")
}

test "each repeat is set beside its original" {
  tab = report_on(fortnight)
  expect tab.texts(css("#repeats h2")) == ["You made the same call on 1 of 4 disguised repeats"]
  expect tab.texts(css("#repeats h3"))
    == ["Changed for the better", "Same call", "Changed for the worse", "Changed for the better"]
  expect tab.texts(css(".showing a")).map(link => Text(link.cut(',').0)).join(" ")
    == "Morning 4 Morning 9 Morning 3 Morning 10 Morning 2 Morning 12 Morning 5 Morning 14"
  expect tab.texts(css("#repeats p.muted")) == [
    "Some mornings come twice. The story, the clock, the job's length, the limits and the forecast's lines change, but the odds are exactly the same.",
  ]
  expect tab.texts(css(".showing small"))[..2] == ["≤ 1.25 m, ≤ 10 m/s", "≤ 1.50 m, ≤ 12 m/s"]
  expect tab.texts(css(".showing strong"))[..2] == ["Sail, 60% sure", "Delay, 80% sure"]
}

test "the same call with a very different confidence is pointed out, and still counts" {
  (confidence, heading) = each(
    (90, "Same call, but much surer"),
    (80, "Same call, but much surer"),
    (70, "Same call"),
    (30, "Same call"),
    (20, "Same call, but much less sure"),
  )

  // She said 50% on morning 3, which morning 10 repeats. Morning 14 is a changed call.
  var answers = copy careful_fortnight
  answers[9] = called(:sail, confidence)
  answers[13] = called(:sail, confidence)
  tab = report_on(answers)
  expect tab.texts(css("#repeats h2")) == ["You made the same call on 3 of 4 disguised repeats"]
  expect tab.texts(css("#repeats h3"))
    == ["Same call", heading, "Same call", "Changed for the better"]
}

test "the report doesn't give away a repeat that's still to come" {
  tab = report_on(fortnight[..8])
  expect tab.texts(css("#repeats h2")) == ["You haven't met a repeat yet"]
  expect tab.count(css(".showing")) == 0
}

test "the log has a row for each morning, and sorts by luck" {
  tab = report_on(fortnight)
  expect tab.count(css("#log .row-link")) == 14
  expect log_rows(tab)[3] == LogRow {
    morning: "Morning 4",
    call: "Sail",
    best: "Delay",
    said: "60%",
    chance: "15%",
    judgment: "−155",
    luck: "−45",
    verdict: "Misjudged",
  }

  tab.click(css("#log th button", text: "Luck"))
  expect tab.texts(css("#log .row-link"))[..3] == ["Morning 10", "Morning 12", "Morning 4"]
}

test "a friend who follows the link starts the same queue, without her answers" {
  tab = report_on(fortnight)
  tab.click("Copy a link for a friend")
  expect tab.is_visible("The link is copied.")
  link = tab.copied() else ""
  expect link.starts_with("http") and link.ends_with("/queues/1/mornings/1")
  friend = open_tab("/queues/1/mornings/1", browser: "friend")
  expect friend.texts(css("h1")) == ["Repair the service lift"]
    and friend.is_disabled("Make the call")
}

test "a report with no answers leads to the first morning" {
  tab = open_tab("/queues/1/report")
  expect tab.texts(css("h1")) == ["Nothing to report yet"]
  tab.click("Go to morning 1")
  expect tab.address() == "/queues/1/mornings/1"
}

// The figures for this week are the owner's.
const week_with_the_buoy: List<Answer> = [
  waited(50, :go, 80), waited(50, :stand_down, 90), called(:sail, 90), waited(90, :stand_down, 60),
  called(:sail, 100), waited(0, :stand_down, 100), waited(80, :stand_down, 60),
]

test "a week with the buoy is reported by both of each morning's calls" {
  set_time_limit(120s)
  tab = open_tab("/queues/1/mornings/1")
  for answer in week_with_the_buoy {
    play(tab, answer)
    tab.click("Next morning")
  }

  tab.click("Report")
  expect log_rows(tab).map(row => row.verdict) == [
    "Got away with it", "Earned", "Earned", "Misjudged", "Earned", "Wasted wait", "Fair caution",
  ]
  expect tab.texts(css(".verdict-wasted_wait a")) == ["6"]
  expect tab.texts(css("h1")) == ["4 sound mornings out of 7, and luck gave you 23 points"]
  expect tab.texts(css("#luck h2")) == ["Your calls were worth +177, of a possible +273"]
  expect tab.texts(css("#luck dd")) == ["+177", "+23", "+200"]
  expect tab.texts(css("#verdicts dt"))[3..] == ["Waiting on poor odds"]
  expect tab.texts(css("#verdicts dd")) == ["0", "44", "32", "20"]
  expect tab.texts(css("#days h2")) == ["You missed 2 of 5 workable days"]
  expect tab.texts(css("a.day-missed_on_weak_call")) == ["4"]
  expect tab.has_text(css("#days"), "You sent the crew on 0 trips that failed.")
  expect tab.texts(css("#confidence h2")) == ["Overconfident, by 6.7 percentage points"]
  expect tab.texts(css("#confidence dd")) == ["70.8%", "64.2%", "66.7%"]
}

test "the log and the confidence chart show both calls" {
  tab = open_tab("/queues/1/report")
  save_answers(tab, week_with_the_buoy)
  log = log_rows(tab)
  expect log[0] == LogRow {
    morning: "Morning 1",
    call: "Delay, then go",
    best: "Sail, or once delayed, go",
    said: "50%, then 80%",
    chance: "40%, then 80%",
    judgment: "+2",
    luck: "+78",
    verdict: "Got away with it",
  }

  expect log[3] == LogRow {
    morning: "Morning 4",
    call: "Delay, then stand down",
    best: "Delay, then go",
    said: "90%, then 60%",
    chance: "90%, then 20%",
    judgment: "+8",
    luck: "−28",
    verdict: "Misjudged",
  }

  expect tab.count(css(".gauge")) == 12
  expect tab.texts(css(".gauge span")) == ["1", "2", "3", "4", "5", "6", "7"]
  expect tab.is_visible(
    role(:img, "Morning 4, first call: you said 90%, and the forecast gave 90%")
  )
  expect tab.is_visible(
    role(:img, "Morning 4, second call: you said 60%, and the forecast gave 20%")
  )
}

test "the headline counts sound mornings, and says when luck made no difference" {
  tab = open_tab("/")
  for (queue, count) in [(1, "0 sound mornings"), (2, "1 sound morning")] {
    go_to(tab, queue)
    make_call(tab, :stay, 50)
    tab.click("Report")
    expect tab.texts(css("h1")) == ["{count} out of 1, and luck made no difference"]
  }
}

test "a day in the calendar and a showing of a repeat each open their own morning" {
  set_time_limit(120s)
  tab = open_tab("/queues/1/mornings/1")
  for number in 1..=14 {
    play(tab, match number {
      1 => sailed
      3 | 10 | 14 => called(:sail, 60)
      else => stayed
    })

    tab.click(if number < 14 { "Next morning" } else { "See your report" })
  }

  for (link, number, verdict) in [
    (css(".calendar a", text: "8"), 8, "Fair caution"),
    (css("#repeats a", text: "Morning 10, Ravdyb"), 10, "Unlucky"),
  ] {
    tab.click(link)
    expect tab.address() == "/queues/1/mornings/{number}"
    expect tab.texts(css(".debrief h2")) == ["The best call", verdict]
    tab.click("Report")
  }
}

test "a repeat compares first calls only" {
  tab = open_tab("/queues/1/report")
  var answers = List.filled(12, called(:stay, 50))
  answers[1] = waited(50, each(:go, :stand_down), 0)
  answers[11] = waited(50, each(:go, :stand_down), 100)
  save_answers(tab, answers)
  expect tab.texts(css("#repeats h3")) == List.filled(3, "Same call")
  expect tab.texts(css(".showing strong"))[4..] == ["Delay, 50% sure", "Delay, 50% sure"]
}

test "the luck card is filled to its foot, beside the verdicts" {
  set_time_limit(120s)
  tab = open_tab("/queues/1/report")
  if each(true, false) {
    save_answers(tab, week_with_the_buoy)
  } else {
    save_answers(tab, fortnight, book: :before_buoy)
  }

  tab.resize(1280, 800)
  [card, heading, graph, legend, sum] = ["", "hgroup", "svg", ".legend", ".sum"].map(
    part => tab.bounding_box(css("#luck {part}"))
  ) else panic("there are five parts")
  expect graph.y - (heading.y + heading.height) <= 20.0
  expect legend.y - (graph.y + graph.height) <= 40.0
  expect sum.y - (legend.y + legend.height) <= 20.0
  expect card.y + card.height - (sum.y + sum.height) <= 20.0
}
