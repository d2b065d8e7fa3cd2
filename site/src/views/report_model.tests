// Compares what the report shows with README.md's rules, worked out plainly, for any queue and any
// answers. Of the real scoring it uses only `is_workable`, which is proved.
import random
import test_tabs { css, open_tab }
import ../rules/logbook { Answer, Progress }
import ../rules/queue { QueueNumber, deal }
import ../rules/review { Review }
import ../rules/scoring { Call }
import ../rules/trip { Job }
import ../rules/weather { Weather }
import ./playing { save_old_answers }

with test_tabs

type Tens = Int where 0 <= it <= 10
type Played = List<(Call, Tens)> where 1 <= it.size <= 14

fn points(call: Call, job: Job, day: Weather) -> Int {
  match call {
    :sail => if job.is_workable(:early, day) { 100 } else { -200 }
    :delay => if job.is_workable(:late, day) { 80 } else { -200 }
    :stay => 0
  }
}

fn is_workable_day(job: Job, day: Weather) -> Bool {
  job.is_workable(:early, day) or job.is_workable(:late, day)
}

fn comes_off(call: Call, job: Job, day: Weather) -> Bool {
  if call == :stay { not is_workable_day(job, day) } else { points(call, job, day) > 0 }
}

data Row {
  puzzle: Int,
  call: Call,
  said: Int,
  chance: Int,
  judgment: Int,
  best: Int,
  points: Int,
  came_off: Bool,
  was_workable: Bool,
}

fn Row.is_sound(self) -> Bool { @best - @judgment <= 15 }

fn Row.is_missed(self) -> Bool { @was_workable and @points <= 0 }

// The review is read only for the morning and the run that were dealt.
fn row_for(dealt: Review, call: Call, said: Int) -> Row {
  (job, runs) = (dealt.morning.briefing.job, dealt.morning.briefing.runs)
  day = runs[dealt.actual_run]
  judgments = Call.all.map(option => runs.sum(run => points(option, job, run)) / 20)
  Row {
    puzzle: dealt.morning.puzzle,
    call,
    said,
    chance: 5 * runs.count(run => comes_off(call, job, run)),
    judgment: judgments[Int(call)],
    best: judgments.max() else panic("there are three calls"),
    points: points(call, job, day),
    came_off: comes_off(call, job, day),
    was_workable: is_workable_day(job, day),
  }
}

fn signed(number: Int) -> Text {
  if number > 0 { "+{number}" } else { "{number}".replace("-", "−") }
}

fn average(sum: Int, rows: [Row]) -> Text {
  ((F64(10 * sum) / F64(rows.size)).round() / 10.0).to_fixed(1).replace(".0", "")
}

fn confidence_finding(rows: [Row]) -> Text {
  excess = rows.sum(row => row.said - row.chance)
  miss = rows.sum(row => (row.said - row.chance).abs())
  if F64(excess.abs()) / F64(rows.size) > 5.0 {
    word = if excess > 0 { "Overconfident" } else { "Underconfident" }
    return "{word}, by {average(excess.abs(), rows)} percentage points"
  }

  if F64(miss) / F64(rows.size) <= 15.0 { return "Your confidence matched the forecast" }
  "Right on average, but typically out by {average(miss, rows)} percentage points"
}

fn days_finding(rows: [Row]) -> Text {
  (missed, workable) = (rows.count(row => row.is_missed()), rows.count(row => row.was_workable))
  if workable == 0 { return "No day has been workable yet" }
  "You missed {missed} of {workable} workable {if workable == 1 { "day" } else { "days" }}"
}

fn verdict(row: Row) -> Str {
  if row.is_sound() and row.call == :stay and row.was_workable { return "Fair caution" }
  if not row.is_sound() and row.came_off and row.points == row.judgment { return "Too cautious" }
  if row.is_sound() {
    return if row.came_off { "Earned" } else { "Unlucky" }
  }

  if row.came_off { "Got away with it" } else { "Misjudged" }
}

fn changes_of_mind(rows: [Row]) -> List<Text> {
  var changes = List<Text>()
  for later, second in rows {
    for first in rows[..later] {
      if first.puzzle != second.puzzle { continue }
      changes.push(
        if first.call == second.call and second.said - first.said >= 30 {
          "Same call, but much surer"
        } else if first.call == second.call and first.said - second.said >= 30 {
          "Same call, but much less sure"
        } else if first.call == second.call {
          "Same call"
        } else if first.judgment == second.judgment {
          "Changed to a call that's worth the same"
        } else if first.judgment < second.judgment {
          "Changed for the better"
        } else {
          "Changed for the worse"
        }
      )
    }
  }

  changes
}

fn expect_the_plain_report(queue: QueueNumber, answers: [(Call, Int)]) {
  dealt = deal(queue).reviews(Progress {
    rules: :with_buoy,
    answers: List.filled(14, Answer { call: :stay, confidence: 50 }),
  })

  rows = List.filled_by(answers.size, at => row_for(dealt[at], answers[at].0, answers[at].1))
  tab = open_tab("/queues/{queue}/report")
  save_old_answers(tab, answers, queue: queue)

  (judgment, scored) = (rows.sum(row => row.judgment), rows.sum(row => row.points))
  expect tab.texts(css("#luck dd")) == [judgment, scored - judgment, scored].map(signed)
  expect tab.texts(css("#luck h2")) == [
    "Your calls were worth {signed(judgment)}, of a possible {signed(rows.sum(row => row.best))}",
  ]

  expect tab.texts(css("#confidence h2")) == [confidence_finding(rows)]
  expect tab.texts(css("#confidence dd"))
    == [
      rows.sum(row => row.said),
      rows.sum(row => row.chance),
      100 * rows.count(row => row.came_off),
    ].map(sum => "{average(sum, rows)}%")

  expect tab.texts(css("#days dd"))
    == [
      rows.count(row => row.points > 0),
      rows.count(row => row.is_missed() and not row.is_sound()),
      rows.count(row => row.is_missed() and row.is_sound()),
      rows.count(row => not row.was_workable),
    ].map(days => "{days}")

  expect tab.texts(css("#days h2")) == [days_finding(rows)]
  expect tab.texts(css("#repeats h3")) == changes_of_mind(rows)

  cells = tab.texts(css("#log tbody td"))
  expect cells.size == 8 * rows.size
  for at, row in rows {
    expect cells[8 * at + 1].lower_ascii() == row.call.name
    expect (cells[8 * at + 2] == cells[8 * at + 1]) == (row.judgment == row.best)
    expect cells[8 * at + 3..8 * at + 8] == [
      "{row.said}%",
      "{row.chance}%",
      signed(row.judgment),
      signed(row.points - row.judgment),
      verdict(row),
    ]
  }

  tab.visit("/")
  summary = tab.texts(css("#history tbody td"))
  expect summary[..3]
    == ["Queue {queue}", "{rows.size} of 14", "{rows.count(row => row.is_sound())}"]
  expect summary[4..] == [signed(judgment), signed(scored - judgment)]
  tab.close()
}

test "the report agrees with the rules, for any answers" (queue: QueueNumber, played: Played) {
  set_time_limit(300s)
  expect_the_plain_report(queue, played.map(((call, tens)) => (call, 10 * tens)))
}

// Generated lists are seldom long enough to reach the repeats.
test "the report agrees with the rules, for a whole queue" {
  set_time_limit(120s)
  queue = each(100_000, 654_321, 999_999)
  var rng = random.new(queue)
  expect_the_plain_report(
    queue,
    List.filled_by(14, _ => (Call.all[rng.below(3)], 10 + 10 * rng.below(10))),
  )
}
