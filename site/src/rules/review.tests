import ./samples { delayed, forecast, reviewed, split_forecast }
import ./scoring { Call }

// Both trips work in runs 0 to 15, only the early one in 16, only the late one in 17, and neither
// in 18 and 19.
fn good_day(call: Call, actual_run: Int) -> Review {
  reviewed(forecast(both: 16, only_early: 1, only_late: 1), call, actual_run)
}

test "the weather changes a call's luck, and not whether it was sound" {
  expect [good_day(:sail, 0).verdict(), good_day(:sail, 19).verdict()] == [:earned, :unlucky]
  expect [good_day(:stay, 0).verdict(), good_day(:stay, 19).verdict()]
    == [:misjudged, :too_cautious]
  expect [good_day(:sail, 0).luck(), good_day(:sail, 19).luck()] == [45, -255]
}

test "a sound call to stay is fair caution if either trip would have worked" {
  poor_day = forecast(both: 1, only_early: 1, only_late: 1)
  expect [0, 1, 2, 3].map(run => reviewed(poor_day, :stay, run).verdict())
    == [:fair_caution, :fair_caution, :fair_caution, :earned]
}

test "a weak delay that comes off is lucky only if it could have failed" {
  expect reviewed(forecast(both: 20), :delay, 0).verdict() == :too_cautious
  expect reviewed(forecast(both: 19, only_early: 1), :delay, 0).verdict() == :lucky
}

test "luck cancels out over the runs of a forecast" (call: Call) {
  expect List.filled_by(20, run => good_day(call, run).luck()).sum() == 0
}

test "a day is missed if a trip would have worked and the job wasn't done" {
  expect [0, 16, 17, 18].map(run => good_day(:stay, run).is_missed_day())
    == [true, true, true, false]
  expect [0, 16, 17, 18].map(run => good_day(:sail, run).is_missed_day())
    == [false, false, true, false]
  expect [0, 16, 17, 18].map(run => good_day(:delay, run).is_missed_day())
    == [false, true, false, false]
}

test "a delayed morning's judgment is the delay's, less what the second call gave up" {
  reviews = SecondCall.all.map(call => delayed(split_forecast(9, 1), call, 12))
  expect reviews.map(review => (review.judgment(), review.luck(), review.points()))
    == [(-136, -64, -200), (16, -36, -20)]
  expect reviews.map(review => review.is_sound()) == [false, true]
}

test "after a sound delay, standing down counts as staying, whatever the luck" {
  // The late trip works in runs 0 to 8 of the calmer half, and in run 10 of the rougher.
  briefing = split_forecast(9, 1)
  expect [0, 9, 10, 11].map(run => delayed(briefing, :stand_down, run).verdict())
    == [:misjudged, :too_cautious, :fair_caution, :earned]
  expect [0, 9, 10, 11].map(run => delayed(briefing, :go, run).verdict())
    == [:earned, :unlucky, :lucky, :misjudged]
  expect delayed(briefing, :stand_down, 9).luck() == 36
}

test "after a weak delay, standing down is a wasted wait, and going is never sound" {
  // Sailing is worth 70, and the delay 30.
  briefing = forecast(both: 12, only_early: 6)
  expect [0, 11, 15, 19].all(run => delayed(briefing, :stand_down, run).verdict() == :wasted_wait)
  expect [0, 11, 15].map(run => delayed(briefing, :go, run).verdict())
    == [:lucky, :lucky, :misjudged]
  expect delayed(forecast(both: 20), :go, 0).verdict() == :too_cautious
}

test "standing down misses the day if either trip would have worked" {
  briefing = forecast(both: 1, only_early: 1, only_late: 1)
  expect [0, 1, 2, 3].map(run => delayed(briefing, :stand_down, run).is_missed_day())
    == [true, true, true, false]
}

test "luck cancels out if each report from the buoy always gets the same answer" (
  calmer: buoy.HalfCount,
  rougher: buoy.HalfCount,
  replies: [SecondCall; 2],
) {
  briefing = split_forecast(calmer, rougher)
  expect List.filled_by(20, run => delayed(briefing, replies[run / 10], run).luck()).sum() == 0
}
