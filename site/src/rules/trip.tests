import ./samples { calm, sample_job, waves_at, wind_at }

// The hours at which one bad reading is enough to stop the trip.
fn hours_that_stop(departure: Departure, weather_with: fn(Int) -> Weather) -> List<Int> {
  List
    .filled_by(15, hour => hour)
    .filter(hour => not sample_job.is_workable(departure, weather_with(hour)))
}

test "the legs follow one another from the departure" {
  expect sample_job.legs(:late).map(leg => (leg.from, leg.to))
    == [(3, 5), (5, 6), (6, 10), (10, 11), (11, 13)]
}

test "waves over the transfer limit matter only during the two transfers" {
  expect hours_that_stop(:early, hour => waves_at(hour, 151)) == [2, 3, 7, 8]
  expect hours_that_stop(:late, hour => waves_at(hour, 151)) == [5, 6, 10, 11]
}

test "waves over the boat's limit matter until the crew is home" {
  expect hours_that_stop(:early, hour => waves_at(hour, 201)) == [0, 1, 2, 3, 4, 5, 6, 7, 8, 9, 10]
}

test "wind matters from the first transfer to the second" {
  expect hours_that_stop(:early, hour => wind_at(hour, 121)) == [2, 3, 4, 5, 6, 7, 8]
}

test "a reading that equals its limit is allowed" {
  expect hours_that_stop(:early, hour => waves_at(hour, 150)).is_empty()
  expect hours_that_stop(:early, hour => wind_at(hour, 120)).is_empty()
}

test "a calm day isn't workable if the crew would be home late" {
  short_shift = Job { ..sample_job, limits: Limits { ..sample_job.limits, home_by: 12 } }
  expect sample_job.is_workable(:late, calm())
  expect short_shift.is_workable(:early, calm())
  expect short_shift.first_breach(:late, calm()) == :home_too_late
}

test "the breach that's reported is the earliest" {
  var day = waves_at(9, 230)
  expect sample_job.first_breach(:early, day) == :waves(:trip_home, 9)
  day.waves[7] = 160
  expect sample_job.first_breach(:early, day) == :waves(:transfer_down, 7)
  day.wind[5] = 130
  expect sample_job.first_breach(:early, day) == :wind(:work, 5)
}
