type Target = Int where 1 <= it <= 20

fn briefing_for(seed: Int, pattern: Pattern, workable: Int, is_short_shift: Bool) -> Briefing {
  var rng = random.new(seed)
  make_day(Recipe { pattern, departure: :early, workable, is_short_shift }, edit rng).briefing
}

test "a day comes out close to its recipe" (seed: Int, pattern: Pattern, workable: Target) {
  briefing = briefing_for(seed, pattern, workable, false)
  expect workable <= briefing.workable_runs(:early) <= workable + 6
}

test "only a short shift rules out the late trip" (seed: Int, is_short_shift: Bool) {
  job = briefing_for(seed, :easing, 10, is_short_shift).job
  expect job.is_home_in_time(:early)
  expect job.is_home_in_time(:late) == not is_short_shift
}

test "no reading is too close to a limit to read off a chart" (seed: Int, pattern: Pattern) {
  for run in briefing_for(seed, pattern, 10, false).runs {
    expect run.waves.all(height => (height - 125).abs() >= 2 and (height - 175).abs() >= 2)
    expect run.wind.all(speed => (speed - 100).abs() >= 2)
  }
}

test "another run is made just as the day's own were" (seed: Int, pattern: Pattern) {
  var rng = random.new(seed), replay = random.new(seed)
  day = make_day(
    Recipe { pattern, departure: :early, workable: 10, is_short_shift: false },
    edit rng,
  )
  job = make_job(false, edit replay)
  for run in day.briefing.runs {
    quirks = draw_quirks(edit replay)
    expect day.another_run(job, quirks) == run
  }
}
