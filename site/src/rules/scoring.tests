import ./samples { calm, forecast, sample_job, split_forecast, waves_at, wind_at }

test "each call's points follow what the weather does" {
  expect Call.all.map(call => call.points(sample_job, calm())) == [100, 80, 0]
  expect Call.all.map(call => call.points(sample_job, waves_at(2, 160))) == [-200, 80, 0]
  expect Call.all.map(call => call.points(sample_job, wind_at(6, 150))) == [-200, -200, 0]
}

test "staying is supported by the runs in which neither trip works" {
  briefing = forecast(both: 9, only_early: 2, only_late: 5)
  expect Call.all.map(call => call.support(briefing)) == [11, 14, 4]
  expect Call.all.map(call => call.worth(briefing, :before_buoy)) == [-35, -4, 0]
}

test "sailing needs 14 good runs to beat staying, and a blind delay needs 15" {
  expect best_call(forecast(only_early: 13), :before_buoy) == :stay
  expect best_call(forecast(only_early: 14), :before_buoy) == :sail
  expect best_call(forecast(only_late: 14), :before_buoy) == :stay
  expect best_call(forecast(only_late: 15), :before_buoy) == :delay
}

test "a delay has to be safer than sailing to be worth its cost" {
  expect best_call(forecast(both: 19, only_late: 1), :before_buoy) == :sail
  expect best_call(forecast(both: 18, only_late: 2), :before_buoy) == :delay
}

test "a tie goes to the safer trip" {
  briefing = forecast(both: 14, only_late: 1)
  expect Call.sail.worth(briefing, :before_buoy) == Call.delay.worth(briefing, :before_buoy)
  expect best_call(briefing, :before_buoy) == :delay
}

test "a near tie is sound either way, and a wider gap isn't" {
  rules = each(Rules.all)
  expect grade(forecast(only_early: 13), rules, :sail).is_sound()
  expect not grade(forecast(only_early: 12), rules, :sail).is_sound()
  expect grade(forecast(only_early: 14), rules, :stay).is_sound()
  expect grade(forecast(only_early: 15), rules, :stay)
    == Grade { worth: 0, best: :sail, best_worth: 25, support: 5 }
  expect not grade(forecast(only_early: 15), rules, :stay).is_sound()
}

test "waiting for the buoy is worth the average of the two halves' better second calls" {
  worths = [(10, 10), (10, 8), (9, 1), (1, 9), (8, 0), (7, 7), (7, 6), (6, 6), (0, 0)].map(
    ((calmer, rougher)) => Call.delay.worth(split_forecast(calmer, rougher), :with_buoy)
  )
  expect worths == [80, 52, 16, 16, 2, -4, -12, -20, -20]
}

test "waiting needs 8 good runs in either half to beat staying" {
  expect best_call(split_forecast(7, 7), :with_buoy) == :stay
  expect best_call(each(split_forecast(8, 0), split_forecast(0, 8)), :with_buoy) == :delay
}

test "a wait's chance is still that the late trip works, over all twenty runs" {
  expect grade(split_forecast(9, 1), :with_buoy, :delay).chance() == 50
}
