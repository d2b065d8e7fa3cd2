import ./samples { calm, sample_job, split_forecast, waves_at }

test "going scores as the late trip does, and standing down comes off if that would have failed" {
  expect SecondCall.all.map(call => call.points(sample_job, calm())) == [80, -20]
  expect SecondCall.all.map(call => call.comes_off(sample_job, calm())) == [true, false]

  // Only the early trip works.
  rough_evening = waves_at(11, 160)
  expect SecondCall.all.map(call => call.points(sample_job, rough_evening)) == [-200, -20]
  expect SecondCall.all.map(call => call.comes_off(sample_job, rough_evening)) == [false, true]
}

test "going needs 7 of the 10, and only the better call is sound, however close they are" {
  briefing = split_forecast(7, 6)
  grades = Half.all.flat_map(half => SecondCall.all.map(call => call.grade(briefing, half)))
  expect grades.map(grade => grade.worth) == [-4, -20, -32, -20]
  expect grades.map(grade => grade.points_given_up()) == [0, 16, 12, 0]
  expect grades.map(grade => grade.is_sound()) == [true, false, false, true]
  expect grades.map(grade => grade.chance()) == [70, 30, 60, 40]
}
