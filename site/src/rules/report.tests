import ./samples { forecast, reviewed }
import ./scoring { Call }

// Sailing is worth 70 and a delay 52. Both work in runs 0 to 17, and neither does in 18 or 19.
fn good_day(call: Call, run: Int = 0, confidence: Int = 90, puzzle: Int = 0) -> Review {
  reviewed(forecast(both: 18), call, run, confidence: confidence, puzzle: puzzle)
}

// Sailing is worth -50 and a delay -60. Both work in runs 0 to 9.
fn poor_day(call: Call, run: Int = 0, confidence: Int = 50, puzzle: Int = 1) -> Review {
  reviewed(forecast(both: 10), call, run, confidence: confidence, puzzle: puzzle)
}

test "the totals keep judgment and luck apart" {
  reviews = [good_day(:sail, run: 19), good_day(:delay), good_day(:stay), poor_day(:sail)]
  expect totals(reviews)
    == Totals { judgment: 72, luck: -92, points: -20, best_judgment: 210, sound_calls: 1 }
  expect Slip.all.map(kind => points_given_up(reviews, kind)) == [50, 70, 18]
}

test "confidence is judged against the forecast, whatever the weather did" {
  run = each(0, 19)
  expect [84, 85, 95, 96].map(
    said => calibration([good_day(:sail, run: run, confidence: said)]).lean
  ) == [:underconfident, :well_matched, :well_matched, :overconfident]
}

test "misses that cancel out aren't taken for good calibration" {
  found = calibration([
    good_day(:sail, confidence: 60),
    poor_day(:sail, confidence: 80),
    good_day(:sail, run: 19),
  ])
  expect found == Calibration {
    lean: :uneven,
    said: 767,
    forecast: 767,
    came_off: 667,
    overconfidence: 0,
    typical_miss: 200,
  }
}

// Each morning's forecast gives her call 50%.
fn calibration_of(confidences: [Int]) -> Calibration {
  calibration(confidences.map(said => poor_day(:sail, confidence: said)))
}

test "an average that's only just over a threshold isn't rounded back under it" {
  over = calibration_of(List.filled(13, 55) + [56])
  expect (over.lean, over.overconfidence) == (:overconfident, 51)
  under = calibration_of(List.filled(13, 45) + [44])
  expect (under.lean, under.overconfidence) == (:underconfident, -51)
  uneven = calibration_of(List.filled(7, 35) + List.filled(6, 65) + [66])
  expect (uneven.lean, uneven.typical_miss) == (:uneven, 151)
}

test "an average that's exactly on a threshold is allowed" {
  expect calibration_of(each([50, 60], [50, 40], [35, 65])).lean == :well_matched
}

test "leaning one way is reported ahead of being uneven" {
  expect [calibration_of([100, 20]).lean, calibration_of([0, 80]).lean]
    == [:overconfident, :underconfident]
}

test "a missed day is put down to the call only if that was weak" {
  expect [good_day(:delay), good_day(:stay), poor_day(:stay), poor_day(:sail, run: 19)].map(day_use)
    == [:worked, :missed_on_weak_call, :missed_on_sound_call, :not_workable]
}

test "a repeat is compared with its own original, on the forecast" {
  expect repeats([good_day(:sail), poor_day(:sail)]).is_empty()
  reviews = [good_day(:sail), poor_day(:sail), poor_day(:stay), good_day(:delay)]
  expect repeats(reviews).map(repeat => repeat.change()) == [:for_the_better, :for_the_worse]
  expect repeats([good_day(:sail), good_day(:sail, run: 19)])[0].change() == :same_call
}

test "a change between two calls that are worth the same is no better" {
  tie = forecast(both: 14, only_late: 1)
  expect Repeat { first: reviewed(tie, :sail, 0), second: reviewed(tie, :delay, 0) }.change()
    == :no_better
}
