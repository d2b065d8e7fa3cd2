import ./samples { forecast, reviewed }
import ./scoring { Call }

// Sailing is worth 70 and a delay 52. Both work in runs 0 to 17, and neither does in 18 or 19.
fn good_day(call: Call, run: Int = 0, confidence: Int = 90, puzzle: Int = 0) -> Review {
  reviewed(forecast(both: 18), call, run, confidence: confidence, puzzle: puzzle)
}

// Sailing is worth -50 and a delay -60. Both work in runs 0 to 9.
fn poor_day(call: Call, run: Int = 0, confidence: Int = 50, puzzle: Int = 1) -> Review {
  reviewed(forecast(both: 10), call, run, confidence: confidence, puzzle: puzzle)
}

test "the totals keep judgment and luck apart" {
  reviews = [good_day(:sail, run: 19), good_day(:delay), good_day(:stay), poor_day(:sail)]
  expect totals(reviews)
    == Totals { judgment: 72, luck: -92, points: -20, best_judgment: 210, sound_calls: 1 }
  expect Slip.all.map(kind => points_given_up(reviews, kind)) == [50, 70, 18]
}

test "confidence is judged against the forecast, whatever the weather did" {
  run = each(0, 19)
  expect [84, 85, 95, 96].map(
    said => calibration([good_day(:sail, run: run, confidence: said)]).lean()
  ) == [:underconfident, :well_matched, :well_matched, :overconfident]
}

test "misses that cancel out aren't taken for good calibration" {
  found = calibration([
    good_day(:sail, confidence: 60),
    poor_day(:sail, confidence: 80),
    good_day(:sail, run: 19),
  ])
  expect found == Calibration { said: 77, forecast: 77, came_off: 67, typical_miss: 20 }
  expect found.lean() == :uneven
}

test "a missed day is put down to the call only if that was weak" {
  expect [good_day(:delay), good_day(:stay), poor_day(:stay), poor_day(:sail, run: 19)].map(day_use)
    == [:worked, :missed_on_weak_call, :missed_on_sound_call, :not_workable]
}

test "a repeat is compared with its own original, on the forecast" {
  expect repeats([good_day(:sail), poor_day(:sail)]).is_empty()
  reviews = [good_day(:sail), poor_day(:sail), poor_day(:stay), good_day(:delay)]
  expect repeats(reviews).map(repeat => repeat.change()) == [:for_the_better, :for_the_worse]
  expect repeats([good_day(:sail), good_day(:sail, run: 19)])[0].change() == :same_call
}

test "a change between two calls that are worth the same is no better" {
  tie = forecast(both: 14, only_late: 1)
  expect Repeat { first: reviewed(tie, :sail, 0), second: reviewed(tie, :delay, 0) }.change()
    == :no_better
}
