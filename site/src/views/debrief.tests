import test_tabs { BrowserTab, css, open_tab }
import ../rules/scoring { Call }
import ../rules/second_call { SecondCall }
import ../testing/playing { make_call, open_morning, play }
import ../testing/saved { called, save_answers, stayed, waited }

with test_tabs

fn after_call(number: Int, call: Call) -> BrowserTab {
  tab = open_morning(number)
  make_call(tab, call, 90)
  tab
}

fn headings(tab: BrowserTab) -> List<Text> { tab.texts(css(".debrief h2")) }

test "the debrief sets out all three calls, and splits the points" {
  tab = after_call(1, :sail)
  expect tab.is_focused(css(".debrief"))
  expect headings(tab) == ["The best call", "Earned"]
  expect tab.texts(css(".debrief .label"))
    == ["Sail at 06:00 Yours Best", "Delay to 09:00", "Stay ashore"]
  expect tab.texts(css(".support")) == ["15 of 20", "8 of 20", "5 of 20"]
  expect tab.count(css(".is-chosen .is-lit")) == 15
  expect tab.texts(css(".worth")) == ["+25", "+2", "0"]
  expect tab.is_visible("You were 90% sure, and the forecast gave it 75%.")
  expect tab.is_visible("The job was done, and the crew was home at 16:00.")
  expect tab.texts(css(".sum dd")) == ["+25", "+75", "+100"]
}

test "a good call is still the best one when the weather spoils it" {
  tab = after_call(10, :sail)
  expect headings(tab) == ["The best call", "Unlucky"]
  expect tab.texts(css(".sum dd")) == ["+55", "−255", "−200"]
}

test "a bad call is still weak when the weather is kind" {
  tab = after_call(8, :sail)
  expect headings(tab) == ["A weak call, by 80 points", "Got away with it"]
  expect tab.texts(css(".sum dd")) == ["−80", "+180", "+100"]
}

test "staying in on good odds is too cautious, though no trip worked" {
  tab = after_call(10, :stay)
  expect headings(tab) == ["A weak call, by 55 points", "Too cautious"]
  expect tab.texts(css(".sum dd")) == ["0", "0", "0"]
}

test "in an old queue, a delay that's nearly the best is sound, and has no halves" {
  tab = open_tab("/queues/1/mornings/7")
  save_answers(tab, List.filled(6, stayed), book: :before_buoy)
  make_call(tab, :delay, 90)
  expect headings(tab) == ["Close enough to be sound", "Earned"]
  expect tab.texts(css(".debrief .label")).map(label => label.ends_with("Best"))
    == [true, false, false]
  expect tab.is_visible("Morning 7, sound")
  expect tab.count(css(".debrief .halves")) == 0
}

test "staying ashore on a fine day is misjudged" {
  tab = after_call(5, :stay)
  expect headings(tab) == ["A weak call, by 100 points", "Misjudged"]
  expect tab.texts(css(".debrief .label"))
    == ["Sail at 07:00 Best", "Delay to 10:00", "Stay ashore Yours"]
  expect tab.is_visible("Either trip would have worked.")
}

test "a repeat of a short shift has another job, and its delay ends too late as well" {
  tab = open_tab("/")
  save_answers(tab, List.filled(6, called(:stay, 80)), queue: 8)
  for number in [2, 6] {
    tab.visit("/queues/8/mornings/{number}")
    expect (tab.texts(css(".job dd"))[0] == "3 h") == (number == 2)
    expect tab.texts(css(".support")) == ["4 of 20", "0 of 20", "16 of 20"]
    expect tab.texts(css(".worth")) == ["−140", "−20", "0"]
    tab.click(css("[role=tab][aria-selected=false]"))
    expect tab.has_text(css(".deadline"), "This trip ends too late.")
  }

  expect headings(tab) == ["The best call", "Fair caution"]
}

test "the next morning starts with an empty form and the early trip" {
  tab = open_morning(1)
  play(tab, waited(90, :go, 90))
  tab.click("Next morning")
  expect tab.address() == "/queues/1/mornings/2"
  expect not tab.is_checked("Delay to 10:00") and tab.is_disabled("Make the call")
  expect tab.attribute("Leaving 07:00", "aria-selected") == "true"
}

test "staying is too cautious when waiting for the buoy was worth more" {
  tab = after_call(2, :stay)
  expect headings(tab) == ["A weak call, by 16 points", "Too cautious"]
  expect tab.texts(css(".worth")) == ["−170", "+16", "0"]
  expect tab.texts(css(".debrief .halves"))
    == ["The 10:00 trip works in 9 of the 10 calmer runs, and 1 of the 10 rougher."]
}

test "after a delay, the debrief sets out both second calls too" {
  tab = open_morning(2)
  play(tab, waited(50, :stand_down, 80))
  expect tab.texts(css(".second .eyebrow"))[0].lower_ascii()
    == "on the buoy's report of the rougher half"
  expect tab.texts(css(".second .label")) == ["Go at 10:00", "Stand down Yours Best"]
  expect tab.texts(css(".support")) == ["2 of 20", "10 of 20", "10 of 20", "1 of 10", "9 of 10"]
  expect tab.texts(css(".worth")) == ["−170", "+16", "0", "−172", "−20"]
  expect tab.texts(css(".sureness")) == [
    "You were 50% sure, and the forecast gave it 50%.",
    "You were 80% sure, and the ten runs left gave it 90%.",
  ]
  expect tab.has_text(css(".debrief"), "Standing down scores −20 either way.")
}

const best = "The best call"
const close = "Close enough to be sound"

// The figures are the owner's.
table Case | queue: Int | morning: Int | call: SecondCall | headings: List<Text> | sum: List<Text>
    | day: Str {
  rough_stand_down | 1 | 2 | :stand_down | [best, best, "Earned"]                                   | ["+16", "−36", "−20"]   | "Not workable"
  rough_go         | 1 | 2 | :go         | [best, "A weak call, by 152 points", "Misjudged"]        | ["−136", "−64", "−200"] | "Not workable"
  six_stand_down   | 1 | 7 | :stand_down | [close, best, "Fair caution"]                            | ["+16", "−36", "−20"]   | "Missed by a sound call"
  six_go           | 1 | 7 | :go         | [close, "A weak call, by 12 points", "Got away with it"] | ["+4", "+76", "+80"]    | "Job done"
  seven_go         | 2 | 1 | :go         | [close, best, "Unlucky"]                                 | ["−12", "−188", "−200"] | "Missed by a sound call"
  seven_stand_down | 2 | 1 | :stand_down | [close, "A weak call, by 16 points", "Too cautious"]     | ["−28", "+8", "−20"]    | "Missed by a weak call"
  home_too_late    | 1 | 6 | :stand_down | ["A weak call, by 20 points", best, "Wasted wait"]       | ["−20", "0", "−20"]     | "Not workable"
}

test "a delayed morning grades each call, and has one verdict" {
  set_time_limit(120s)
  (tab, case) = (open_tab("/"), each(Case.all))
  save_answers(tab, List.filled(case.morning - 1, stayed), queue: case.queue)
  tab.visit("/queues/{case.queue}/mornings/{case.morning}")
  play(tab, waited(50, case.call, 50))
  expect headings(tab) == case.headings and tab.texts(css(".sum dd")) == case.sum
  expect tab.has_text(css(".debrief"), "The luck was in the buoy's report.")
    == (case is :rough_stand_down | :six_stand_down | :seven_stand_down)
  tab.click("Report")
  expect tab.is_visible("Morning {case.morning}: {case.day}")
}
