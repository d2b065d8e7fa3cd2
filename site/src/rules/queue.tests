import ./scoring { best_call }

fn Queue.mornings(self) -> List<Morning> { @sealed.map(day => day.morning) }

test "four mornings come back later, looking different" (number: QueueNumber) {
  set_time_limit(120s)
  mornings = deal(number).mornings()
  var repeats = 0
  for later, repeat in mornings {
    earlier = mornings[..later].find_where(other => other.puzzle == repeat.puzzle) else continue
    original = mornings[earlier]
    repeats += 1
    expect later - earlier >= 4
    expect original.setting.site != repeat.setting.site
    expect original.briefing.job.limits.transfer_waves != repeat.briefing.job.limits.transfer_waves
    expect original.briefing.job.limits.wind != repeat.briefing.job.limits.wind
  }

  expect repeats == 4
}

test "each call is the best one on some morning" (number: QueueNumber) {
  set_time_limit(120s)
  best_calls = deal(number).mornings().map(morning => best_call(morning.briefing))
  for call in Call.all { expect best_calls.has(call) }
}

test "each run is about as likely as any other to be the actual weather" {
  var times_drawn = List.filled(20, 0)
  for number in 1..=100 {
    for day in deal(number).sealed { times_drawn[day.actual_run] += 1 }
  }

  // Each run is due 70 times, give or take 8.
  expect times_drawn.all(times => 45 <= times <= 95)
}

// Saved answers mean something only while a number deals the same mornings, so a change that
// breaks this test needs a new key for the logbook. The page tests' figures are worked out from it.
test "queue 1 is the same as it has always been" {
  rows = deal(1).sealed.map(day => {
    briefing = day.morning.briefing
    weather = briefing.runs[day.actual_run]
    (
      day.morning.puzzle,
      Call.all.map(call => call.support(briefing)).map(runs => "{runs}").join(" "),
      Call.all
        .filter(call => call.comes_off(briefing.job, weather))
        .map(call => call.name)
        .join(" "),
    )
  })

  // Each row has the puzzle, the runs that support sail, delay and stay, and the calls that come
  // off.
  expect rows == [
    (0, "15 8 5", "sail delay"),
    (1, "2 10 10", "stay"),
    (2, "17 6 3", "sail"),
    (3, "3 18 2", "delay"),
    (4, "20 20 0", "sail delay"),
    (5, "10 0 10", "stay"),
    (6, "15 15 5", "sail delay"),
    (7, "8 9 10", "sail delay"),
    (3, "3 18 2", "delay"),
    (2, "17 6 3", "stay"),
    (8, "3 18 2", "delay"),
    (1, "2 10 10", "stay"),
    (9, "10 3 10", "sail"),
    (4, "20 20 0", "sail delay"),
  ]
}
