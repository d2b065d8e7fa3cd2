import ./samples { forecast, reviewed }
import ./scoring { Call }

// Both trips work in runs 0 to 15, only the early one in 16, only the late one in 17, and neither
// in 18 and 19.
fn good_day(call: Call, actual_run: Int) -> Review {
  reviewed(forecast(both: 16, only_early: 1, only_late: 1), call, actual_run)
}

test "the weather changes a call's luck, and not whether it was sound" {
  expect [good_day(:sail, 0).verdict(), good_day(:sail, 19).verdict()] == [:earned, :unlucky]
  expect [good_day(:stay, 0).verdict(), good_day(:stay, 19).verdict()]
    == [:misjudged, :too_cautious]
  expect [good_day(:sail, 0).luck(), good_day(:sail, 19).luck()] == [45, -255]
}

test "a sound call to stay is fair caution if either trip would have worked" {
  poor_day = forecast(both: 1, only_early: 1, only_late: 1)
  expect [0, 1, 2, 3].map(run => reviewed(poor_day, :stay, run).verdict())
    == [:fair_caution, :fair_caution, :fair_caution, :earned]
}

test "a weak delay that comes off is lucky only if it could have failed" {
  expect reviewed(forecast(both: 20), :delay, 0).verdict() == :too_cautious
  expect reviewed(forecast(both: 19, only_early: 1), :delay, 0).verdict() == :lucky
}

test "luck cancels out over the runs of a forecast" (call: Call) {
  expect List.filled_by(20, run => good_day(call, run).luck()).sum() == 0
}

test "a day is missed if a trip would have worked and the job wasn't done" {
  expect [0, 16, 17, 18].map(run => good_day(:stay, run).is_missed_day())
    == [true, true, true, false]
  expect [0, 16, 17, 18].map(run => good_day(:sail, run).is_missed_day())
    == [false, false, true, false]
  expect [0, 16, 17, 18].map(run => good_day(:delay, run).is_missed_day())
    == [false, true, false, false]
}
