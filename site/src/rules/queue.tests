import codec
import sha256
import ./dealer { deal }
import ./logbook { Answer, SecondAnswer }
import ./scoring { Call, Rules, best_call }
import ./trip { Departure }

fn Queue.mornings(self) -> List<Morning> { @sealed.map(day => day.morning) }

// A line that's moved up or down keeps its shape.
fn shapes(morning: Morning) -> List<List<Int>> {
  morning.briefing.runs.flat_map(
    run => [run.waves, run.wind].map(line => line.map(reading => reading - line[0]))
  )
}

fn expect_another_picture(original: Morning, repeat: Morning) {
  (earlier, later) = (original.briefing, repeat.briefing)
  expect earlier.job.work_hours != later.job.work_hours
  expect later.job.is_home_in_time(:early)
  expect earlier.job.is_home_in_time(:late) == later.job.is_home_in_time(:late)
  expect Call.all.map(call => call.support(earlier)) == Call.all.map(call => call.support(later))
  for half in Half.all {
    expect half.workable_runs(earlier) == half.workable_runs(later)
  }

  seen = shapes(original)
  expect not shapes(repeat).any(shape => seen.has(shape))
}

test "four mornings come back later, looking different" (number: QueueNumber) {
  set_time_limit(120s)
  mornings = deal(number).mornings()
  var repeats = 0
  for later, repeat in mornings {
    earlier = mornings[..later].find_where(other => other.puzzle == repeat.puzzle) else continue
    original = mornings[earlier]
    repeats += 1
    expect later - earlier >= 4
    expect_another_picture(original, repeat)
    expect original.setting.site != repeat.setting.site
    expect original.setting.task != repeat.setting.task
    expect original.setting.first_hour != repeat.setting.first_hour
    expect original.setting.remark != repeat.setting.remark
    expect original.briefing.job.limits.transfer_waves != repeat.briefing.job.limits.transfer_waves
    expect original.briefing.job.limits.wind != repeat.briefing.job.limits.wind
  }

  expect repeats == 4
}

test "a morning is marked as a repeat exactly when it has come before" (number: QueueNumber) {
  set_time_limit(120s)
  days = deal(number).sealed
  for index, day in days {
    expect day.is_repeat == days[..index].any(other => other.morning.puzzle == day.morning.puzzle)
  }
}

// Of all the queues, the first five take the longest search. In the others, a repeat needs a run
// in which only the early trip works, though the weather is easing.
test "the hardest repeats are found too" {
  set_time_limit(120s)
  mornings = deal(each(866_593, 47_979, 95_777, 99_552, 78_500, 247_794, 255_152, 509_803, 746_039))
    .mornings()
  for later, repeat in mornings {
    original = mornings[..later].first_where(other => other.puzzle == repeat.puzzle) else continue
    expect_another_picture(original, repeat)
  }
}

test "queue 1's morning 9 is morning 4 in another picture" {
  queue = deal(1)
  expect_another_picture(queue.morning(3), queue.morning(8))
  expect queue.morning(3).briefing.job.work_hours == 4
  (repeat, rules) = (queue.morning(8).briefing, each(Rules.all))
  expect Call.all.map(call => (call.support(repeat), call.worth(repeat, rules)))
    == [(3, -155), (18, 52), (2, 0)]
  day = queue.sealed[8]
  expect day.trips_that_work(day.actual_run) == [false, true]
}

test "queue 1's morning 12 has morning 2's grades, and neither trip works on its day" {
  queue = deal(1)
  for index in [1, 11] {
    expect Call.all.map(call => call.worth(queue.morning(index).briefing, :with_buoy))
      == [-170, 16, 0]
  }

  day = queue.sealed[11]
  expect day.trips_that_work(day.actual_run) == [false, false]
}

test "the buoy reports only between a delay and its second call" {
  (queue, sail) = (deal(1), Answer { call: :sail, confidence: 50 })
  delay = Answer { call: :delay, confidence: 50 }
  called_again = Answer { ..delay, second: SecondAnswer { call: :go, confidence: 50 } }
  shown = [
    Progress { rules: :with_buoy, answers: [sail] },
    Progress { rules: :with_buoy, answers: [sail, delay] },
    Progress { rules: :with_buoy, answers: [sail, called_again] },
    Progress { rules: :before_buoy, answers: [sail, delay] },
  ].map(progress => (queue.reviews(progress).size, queue.buoy_report(progress)))
  expect shown == [(1, none), (1, :rougher), (2, none), (2, none)]
}

test "each call is the best one on some morning" (number: QueueNumber) {
  set_time_limit(120s)
  mornings = deal(number).mornings()
  for rules in Rules.all {
    best_calls = mornings.map(morning => best_call(morning.briefing, rules))
    for call in Call.all { expect best_calls.has(call) }
  }
}

test "each run is about as likely as any other to be the actual weather" {
  var times_drawn = List.filled(20, 0)
  for number in 1..=100 {
    for day in deal(number).sealed { times_drawn[day.actual_run] += 1 }
  }

  // Each run is due 70 times, give or take 8.
  expect times_drawn.all(times => 45 <= times <= 95)
}

fn Sealed.trips_that_work(self, run: RunIndex) -> List<Bool> {
  briefing = @morning.briefing
  Departure.all.map(departure => briefing.job.is_workable(departure, briefing.runs[run]))
}

test "remembering a morning's weather doesn't help with its repeat" {
  set_time_limit(120s)
  var same_ending = 0, runs_with_that_ending = 0, same_number = 0
  for number in 500_001..=500_100 {
    days = deal(number).sealed
    for later, repeat in days {
      original =
        days[..later].first_where(day => day.morning.puzzle == repeat.morning.puzzle) else continue
      remembered = original.trips_that_work(original.actual_run)
      endings = List.filled_by(20, run => repeat.trips_that_work(run))
      runs_with_that_ending += endings.count(ending => ending == remembered)
      if endings[repeat.actual_run] == remembered { same_ending += 1 }
      if original.actual_run == repeat.actual_run { same_number += 1 }
    }
  }

  // Of 400 repeats, the same ending is due as often as the forecasts say, give or take 8, and the
  // same number in 20, give or take 4.
  expect (same_ending - runs_with_that_ending / 20).abs() <= 25 and 7 <= same_number <= 33
}

// Covers all that an answer is graded and scored on. It leaves out the story, whose words can be
// mended without changing what an answer means.
fn fingerprint(numbers: [QueueNumber]) -> Text {
  var figures = List<Int>()
  for number in numbers {
    for day in deal(number).sealed {
      Briefing { job, runs } = day.morning.briefing
      limits = job.limits
      figures.extend([day.morning.puzzle, day.actual_run, job.passage_hours, job.work_hours])
      figures.extend([limits.transfer_waves, limits.boat_waves, limits.wind, limits.home_by])
      for run in runs { figures.extend(run.waves + run.wind) }
    }
  }

  digest(figures)
}

fn digest(figures: [Int]) -> Text {
  codec.hex(sha256.sha256(figures.map(figure => "{figure}").join(" "))[..8])
}

test "two numbers deal two different queues" (one: QueueNumber, other: QueueNumber) {
  set_time_limit(120s)
  expect (fingerprint([one]) == fingerprint([other])) == (one == other)
}

// These two take in the repeats' lines, which a friend with the same number should see too.
test "the queues at the ends of the ranges deal the same lines each time" {
  expect [1, 4711, 99_999, 100_000, 100_001, 999_999].map(number => fingerprint([number])) == [
    "022d1caead08f1ed", "5c783af6cba9be5e", "3f57e5965cc806e7", "fed4091213dcf84c",
    "7c1e5adb80dcd59d", "5a19554478d77713",
  ]
}

test "a hundred queues from all over the range deal the same lines each time" {
  set_time_limit(120s)
  expect fingerprint(List.filled_by(100, step => 9_973 * (step + 1))) == "0491223a12e3eb4b"
}

// Covers the ten first showings whole, and of a repeat, all that a saved answer's marks rest on.
fn marks_fingerprint(numbers: [QueueNumber]) -> Text {
  var figures = List<Int>()
  for number in numbers {
    days = deal(number).sealed
    for index, day in days {
      Morning { puzzle, briefing, .. } = day.morning
      (job, limits) = (briefing.job, briefing.job.limits)
      figures.extend([
        puzzle,
        day.actual_run,
        limits.transfer_waves,
        limits.boat_waves,
        limits.wind,
      ])
      for call in Call.all {
        figures.extend([call.support(briefing), call.points(job, briefing.runs[day.actual_run])])
      }

      if days[..index].any(earlier => earlier.morning.puzzle == puzzle) { continue }
      figures.extend([job.passage_hours, job.work_hours, limits.home_by])
      for run in briefing.runs { figures.extend(run.waves + run.wind) }
    }
  }

  digest(figures)
}

// Saved answers mean something only while this holds, so a change that breaks it needs a new key
// for the logbook, and not just new figures.
test "an answer earns what it always has, in queues from all over the range" {
  set_time_limit(120s)
  expect marks_fingerprint([1, 4711, 99_999, 100_000, 100_001, 999_999]) == "1d572fe61b6adcf5"
  expect marks_fingerprint(List.filled_by(100, step => 9_973 * (step + 1))) == "0ebcb79167de0b2d"
}

// A saved second call rests on these too, and on a repeat they come from its lines.
test "the buoy reports what it always has, and leaves the same odds" {
  set_time_limit(120s)
  var figures = List<Int>()
  for step in 0..=100 {
    for day in deal(max(9_973 * step, 1)).sealed {
      briefing = day.morning.briefing
      figures.extend([Int(half_of(briefing, day.actual_run)), Half.calmer.workable_runs(briefing)])
    }
  }

  expect digest(figures) == "3df24ef33d6272a8"
}

// The page tests' figures are worked out from this table.
test "queue 1 is the same as it has always been" {
  rows = deal(1).sealed.map(day => {
    briefing = day.morning.briefing
    weather = briefing.runs[day.actual_run]
    (
      day.morning.puzzle,
      Call.all.map(call => call.support(briefing)).map(runs => "{runs}").join(" "),
      Call.all
        .filter(call => call.comes_off(briefing.job, weather))
        .map(call => call.name)
        .join(" "),
    )
  })

  // Each row has the puzzle, the runs that support sail, delay and stay, and the calls that come
  // off.
  expect rows == [
    (0, "15 8 5", "sail delay"),
    (1, "2 10 10", "stay"),
    (2, "17 6 3", "sail"),
    (3, "3 18 2", "delay"),
    (4, "20 20 0", "sail delay"),
    (5, "10 0 10", "stay"),
    (6, "15 15 5", "sail delay"),
    (7, "8 9 10", "sail delay"),
    (3, "3 18 2", "delay"),
    (2, "17 6 3", "stay"),
    (8, "3 18 2", "delay"),
    (1, "2 10 10", "stay"),
    (9, "10 3 10", "sail"),
    (4, "20 20 0", "sail delay"),
  ]
}
