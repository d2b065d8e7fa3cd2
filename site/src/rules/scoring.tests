import ./samples { calm, forecast, sample_job, waves_at, wind_at }

test "each call's points follow what the weather does" {
  expect Call.all.map(call => call.points(sample_job, calm())) == [100, 80, 0]
  expect Call.all.map(call => call.points(sample_job, waves_at(2, 160))) == [-200, 80, 0]
  expect Call.all.map(call => call.points(sample_job, wind_at(6, 150))) == [-200, -200, 0]
}

test "staying is supported by the runs in which neither trip works" {
  briefing = forecast(both: 9, only_early: 2, only_late: 5)
  expect Call.all.map(call => call.support(briefing)) == [11, 14, 4]
  expect Call.all.map(call => call.worth(briefing)) == [-35, -4, 0]
}

test "sailing needs 14 good runs to beat staying, and a delay needs 15" {
  expect best_call(forecast(only_early: 13)) == :stay
  expect best_call(forecast(only_early: 14)) == :sail
  expect best_call(forecast(only_late: 14)) == :stay
  expect best_call(forecast(only_late: 15)) == :delay
}

test "a delay has to be safer than sailing to be worth its cost" {
  expect best_call(forecast(both: 19, only_late: 1)) == :sail
  expect best_call(forecast(both: 18, only_late: 2)) == :delay
}

test "a tie goes to the safer trip" {
  briefing = forecast(both: 14, only_late: 1)
  expect Call.sail.worth(briefing) == Call.delay.worth(briefing)
  expect best_call(briefing) == :delay
}

test "a near tie is sound either way, and a wider gap isn't" {
  expect grade(forecast(only_early: 13), :sail).is_sound()
  expect not grade(forecast(only_early: 12), :sail).is_sound()
  expect grade(forecast(only_early: 14), :stay).is_sound()
  expect grade(forecast(only_early: 15), :stay)
    == Grade { worth: 0, best: :sail, best_worth: 25, support: 5 }
  expect not grade(forecast(only_early: 15), :stay).is_sound()
}
