import ./scoring { best_call }

fn Queue.mornings(self) -> List<Morning> { @sealed.map(day => day.morning) }

test "four mornings come back later, looking different" (number: QueueNumber) {
  set_time_limit(120s)
  mornings = deal(number).mornings()
  var repeats = 0
  for later, repeat in mornings {
    earlier = mornings[..later].find_where(other => other.puzzle == repeat.puzzle) else continue
    original = mornings[earlier]
    repeats += 1
    expect later - earlier >= 4
    expect original.setting.site != repeat.setting.site
    expect original.briefing.job.limits.transfer_waves != repeat.briefing.job.limits.transfer_waves
    expect original.briefing.job.limits.wind != repeat.briefing.job.limits.wind
  }

  expect repeats == 4
}

test "each call is the best one on some morning" (number: QueueNumber) {
  set_time_limit(120s)
  best_calls = deal(number).mornings().map(morning => best_call(morning.briefing))
  for call in Call.all { expect best_calls.has(call) }
}

test "each run is about as likely as any other to be the actual weather" {
  var times_drawn = List.filled(20, 0)
  for number in 1..=100 {
    for day in deal(number).sealed { times_drawn[day.actual_run] += 1 }
  }

  // Each run is due 70 times, give or take 8.
  expect times_drawn.all(times => 45 <= times <= 95)
}
