// Compares what the report shows with README.md's rules, worked out plainly, for any queue and any
// answers. Of the real scoring it uses only `is_workable`, which is proved.
import random
import test_tabs { css, open_tab }
import ../rules/dealer { deal }
import ../rules/logbook { Answer, Progress }
import ../rules/queue { QueueNumber }
import ../rules/review { Review }
import ../rules/scoring { Call, Rules }
import ../rules/second_call { SecondCall }
import ../rules/trip { Job }
import ../rules/weather { Weather }
import ../testing/saved { Book, called, save_answers, waited }
import ../testing/tables { log_rows, queue_rows }

with test_tabs

type Tens = Int where 0 <= it <= 10
type Played = List<(Call, Tens, SecondCall, Tens)> where 1 <= it.size <= 14

fn points(call: Call, job: Job, day: Weather) -> Int {
  match call {
    :sail => if job.is_workable(:early, day) { 100 } else { -200 }
    :delay => if job.is_workable(:late, day) { 80 } else { -200 }
    :stay => 0
  }
}

fn is_workable_day(job: Job, day: Weather) -> Bool {
  job.is_workable(:early, day) or job.is_workable(:late, day)
}

fn comes_off(call: Call, job: Job, day: Weather) -> Bool {
  if call == :stay { not is_workable_day(job, day) } else { points(call, job, day) > 0 }
}

// The ten runs that rank on the same side as this one, by the waves three hours in.
fn same_half(runs: [Weather], run: Int) -> List<Weather> {
  indexes = List.filled_by(20, index => index)
  is_calmer = indexes.map(index => {
    indexes.count(other => (runs[other].waves[3], other) < (runs[index].waves[3], index)) < 10
  })

  indexes.filter(index => is_calmer[index] == is_calmer[run]).map(index => runs[index])
}

fn worth_of_going(job: Job, half: [Weather]) -> Int {
  half.sum(run => points(:delay, job, run)) / 10
}

// What the run is worth once the buoy has reported its half, and she has made the better call.
fn best_after_buoy(job: Job, runs: [Weather], run: Int) -> Int {
  max(worth_of_going(job, same_half(runs, run)), -20)
}

data Said { said: Int, chance: Int, came_off: Bool }

data Row {
  puzzle: Int,
  call: Call,
  second: SecondCall?,
  calls: List<Said>,
  worth: Int,
  best: Int,
  is_staying_best: Bool,
  second_gave_up: Int,
  points: Int,
  was_workable: Bool,
}

fn Row.judgment(self) -> Int { @worth - @second_gave_up }

fn Row.is_sound(self) -> Bool { @best - @worth <= 15 and @second_gave_up == 0 }

fn Row.is_missed(self) -> Bool { @was_workable and @points <= 0 }

// The review is read only for the morning and the run that were dealt.
fn row_for(dealt: Review, rules: Rules, answer: Answer) -> Row {
  (job, runs, call) = (dealt.morning.briefing.job, dealt.morning.briefing.runs, answer.call)
  day = runs[dealt.actual_run]
  var worths = Call.all.map(option => runs.sum(run => points(option, job, run)) / 20)
  if rules == :with_buoy {
    worths[1] = List.filled_by(20, run => best_after_buoy(job, runs, run)).sum() / 20
  }

  best = worths.max() else panic("there are three calls")
  chance = 5 * runs.count(run => comes_off(call, job, run))
  var row = Row {
    puzzle: dealt.morning.puzzle,
    call,
    second: answer.second?.call,
    calls: [Said { said: answer.confidence, chance, came_off: comes_off(call, job, day) }],
    worth: worths[Int(call)],
    best,
    is_staying_best: best == 0,
    second_gave_up: 0,
    points: points(call, job, day),
    was_workable: is_workable_day(job, day),
  }

  second = answer.second else return row
  (half, goes) = (same_half(runs, dealt.actual_run), second.call == :go)
  row.calls.push(Said {
    said: second.confidence,
    chance: 10 * half.count(run => job.is_workable(:late, run) == goes),
    came_off: job.is_workable(:late, day) == goes,
  })

  row.second_gave_up = best_after_buoy(job, runs, dealt.actual_run)
    - (if goes { worth_of_going(job, half) } else { -20 })
  if not goes { row.points = -20 }
  row
}

// The points lost by going out, staying in, leaving at the wrong time and waiting.
fn slips(rows: [Row], rules: Rules) -> List<Int> {
  var lost = [0; 4]
  for row in rows {
    kind = if row.call == :stay {
      1
    } else if not row.is_staying_best {
      2
    } else if row.second is none {
      0
    } else {
      3
    }

    lost[kind] += row.best - row.worth
    lost[if row.second == :go { 0 } else { 1 }] += row.second_gave_up
  }

  lost[..if rules == :with_buoy { 4 } else { 3 }]
}

fn signed(number: Int) -> Text {
  if number > 0 { "+{number}" } else { "{number}".replace("-", "−") }
}

fn average(sum: Int, calls: [Said]) -> Text {
  ((F64(10 * sum) / F64(calls.size)).round() / 10.0).to_fixed(1).replace(".0", "")
}

fn confidence_finding(calls: [Said]) -> Text {
  excess = calls.sum(call => call.said - call.chance)
  miss = calls.sum(call => (call.said - call.chance).abs())
  if F64(excess.abs()) / F64(calls.size) > 5.0 {
    word = if excess > 0 { "Overconfident" } else { "Underconfident" }
    return "{word}, by {average(excess.abs(), calls)} percentage points"
  }

  if F64(miss) / F64(calls.size) <= 15.0 { return "Your confidence matched the forecast" }
  "Right on average, but typically out by {average(miss, calls)} percentage points"
}

fn days_finding(rows: [Row]) -> Text {
  (missed, workable) = (rows.count(row => row.is_missed()), rows.count(row => row.was_workable))
  if workable == 0 { return "No day has been workable yet" }
  "You missed {missed} of {workable} workable {if workable == 1 { "day" } else { "days" }}"
}

fn verdict(row: Row) -> Str {
  if row.second == :stand_down and row.best - row.worth > 15 { return "Wasted wait" }
  stayed_in = row.call == :stay or row.second == :stand_down
  came_off = row.calls[row.calls.size - 1].came_off
  if row.is_sound() and stayed_in and not came_off { return "Fair caution" }
  if not row.is_sound() and came_off and (stayed_in or row.points == row.judgment()) {
    return "Too cautious"
  }

  if row.is_sound() {
    return if came_off { "Earned" } else { "Unlucky" }
  }

  if came_off { "Got away with it" } else { "Misjudged" }
}

fn changes_of_mind(rows: [Row]) -> List<Text> {
  var changes = List<Text>()
  for at, later in rows {
    for earlier in rows[..at] {
      if earlier.puzzle != later.puzzle { continue }
      changes.push(
        if earlier.call == later.call and later.calls[0].said - earlier.calls[0].said >= 30 {
          "Same call, but much surer"
        } else if earlier.call == later.call and earlier.calls[0].said - later.calls[0].said >= 30 {
          "Same call, but much less sure"
        } else if earlier.call == later.call {
          "Same call"
        } else if earlier.worth == later.worth {
          "Changed to a call that's worth the same"
        } else if earlier.worth < later.worth {
          "Changed for the better"
        } else {
          "Changed for the worse"
        }
      )
    }
  }

  changes
}

fn expect_the_plain_report(queue: QueueNumber, rules: Rules, answers: [Answer]) {
  dealt = deal(queue).reviews(Progress {
    rules: :with_buoy,
    answers: List.filled(14, Answer { call: :stay, confidence: 50 }),
  })

  rows = List.filled_by(answers.size, at => row_for(dealt[at], rules, answers[at]))
  calls = rows.flat_map(row => row.calls)
  tab = open_tab("/queues/{queue}/report")
  book: Book = if rules == :with_buoy { :with_buoy } else { :before_buoy }
  save_answers(tab, answers, queue: queue, book: book)

  (judgment, scored) = (rows.sum(row => row.judgment()), rows.sum(row => row.points))
  expect tab.texts(css("#luck dd")) == [judgment, scored - judgment, scored].map(signed)
  expect tab.texts(css("#luck h2")) == [
    "Your calls were worth {signed(judgment)}, of a possible {signed(rows.sum(row => row.best))}",
  ]

  expect tab.texts(css("#confidence h2")) == [confidence_finding(calls)]
  expect tab.texts(css("#confidence dd"))
    == [
      calls.sum(call => call.said),
      calls.sum(call => call.chance),
      100 * calls.count(call => call.came_off),
    ].map(sum => "{average(sum, calls)}%")

  expect tab.texts(css("#days dd"))
    == [
      rows.count(row => row.points > 0),
      rows.count(row => row.is_missed() and not row.is_sound()),
      rows.count(row => row.is_missed() and row.is_sound()),
      rows.count(row => not row.was_workable),
    ].map(days => "{days}")

  expect tab.texts(css("#days h2")) == [days_finding(rows)]
  expect tab.texts(css("#verdicts dd")) == slips(rows, rules).map(lost => "{lost}")
  expect tab.texts(css("#repeats h3")) == changes_of_mind(rows)

  log = log_rows(tab)
  expect log.size == rows.size
  for at, row in rows {
    shown = log[at]
    expect shown.call.lower_ascii()
      == row.call.name + match row.second {
        none => ""
        some(:go) => ", then go"
        some(:stand_down) => ", then stand down"
      }

    expect (shown.best == shown.call) == (row.judgment() == row.best)
    expect shown.said == row.calls.map(call => "{call.said}%").join(", then ")
    expect shown.chance == row.calls.map(call => "{call.chance}%").join(", then ")
    expect shown.judgment == signed(row.judgment())
    expect shown.luck == signed(row.points - row.judgment())
    expect shown.verdict == verdict(row)
  }

  tab.visit("/")
  [summary] = queue_rows(tab) else panic("one queue is listed")
  expect summary.queue == "Queue {queue}" and summary.mornings == "{rows.size} of 14"
  expect summary.sound_mornings == "{rows.count(row => row.is_sound())}"
  expect summary.judgment == signed(judgment) and summary.luck == signed(scored - judgment)
  tab.close()
}

// The second call is used only if there is one.
fn answers_for(rules: Rules, played: Played) -> List<Answer> {
  played.map(((call, tens, second, second_tens)) => {
    if rules == :with_buoy and call == :delay {
      waited(10 * tens, second, 10 * second_tens)
    } else {
      called(call, 10 * tens)
    }
  })
}

test "the report agrees with the rules, for any answers" (
  queue: QueueNumber,
  rules: Rules,
  played: Played,
) {
  set_time_limit(300s)
  expect_the_plain_report(queue, rules, answers_for(rules, played))
}

// Generated lists are seldom long enough to reach the repeats.
test "the report agrees with the rules, for a whole queue" {
  set_time_limit(120s)
  (queue, rules) = (each(100_000, 654_321, 999_999), each(Rules.all))
  var rng = random.new(queue)
  played: Played = List.filled_by(
    14,
    _ => (
      Call.all[rng.below(3)],
      Tens(rng.below(11)),
      SecondCall.all[rng.below(2)],
      Tens(rng.below(11)),
    ),
  )
  expect_the_plain_report(queue, rules, answers_for(rules, played))
}

test "the report agrees with the rules, when every morning has two calls" {
  set_time_limit(120s)
  (queue, second) = (each(1, 866_593), each(SecondCall.all))
  expect_the_plain_report(queue, :with_buoy, List.filled(14, waited(70, second, 40)))
}
