import ./samples { delayed, forecast, reviewed, split_forecast }
import ./scoring { Call }

// Sailing is worth 70 and a delay 52. Both work in runs 0 to 17, and neither does in 18 or 19.
fn good_day(call: Call, run: Int = 0, confidence: Int = 90, puzzle: Int = 0) -> Review {
  reviewed(forecast(both: 18), call, run, confidence: confidence, puzzle: puzzle)
}

// Sailing is worth -50 and a delay -60. Both work in runs 0 to 9.
fn poor_day(call: Call, run: Int = 0, confidence: Int = 50, puzzle: Int = 1) -> Review {
  reviewed(forecast(both: 10), call, run, confidence: confidence, puzzle: puzzle)
}

test "the totals keep judgment and luck apart" {
  reviews = [good_day(:sail, run: 19), good_day(:delay), good_day(:stay), poor_day(:sail)]
  expect totals(reviews)
    == Totals { judgment: 72, luck: -92, points: -20, best_judgment: 210, sound_mornings: 1 }
  expect Slip.all.map(kind => points_given_up(reviews, kind)) == [50, 70, 18, 0]
}

fn slips(review: Review) -> List<Int> { Slip.all.map(kind => points_given_up([review], kind)) }

test "each of a delayed morning's calls has its lost points put down to its own slip" {
  expect slips(delayed(split_forecast(7, 6), :stand_down, 0)) == [0, 16, 0, 12]
  expect slips(delayed(split_forecast(7, 6), :go, 10)) == [12, 0, 0, 12]
  expect slips(delayed(forecast(both: 20), :stand_down, 0)) == [0, 100, 20, 0]

  // Before the buoy, a delay sent the crew out.
  expect slips(poor_day(:delay)) == [60, 0, 0, 0]
}

test "both of a delayed morning's calls count towards confidence" {
  expect estimates([delayed(split_forecast(9, 1), :stand_down, 12), good_day(:sail)]) == [
    Estimate { said: 50, chance: 50, came_off: false },
    Estimate { said: 70, chance: 90, came_off: true },
    Estimate { said: 90, chance: 90, came_off: true },
  ]
}

test "confidence is judged against the forecast, whatever the weather did" {
  run = each(0, 19)
  expect [84, 85, 95, 96].map(
    said => calibration(good_day(:sail, run: run, confidence: said).estimates()).lean
  ) == [:underconfident, :well_matched, :well_matched, :overconfident]
}

test "misses that cancel out aren't taken for good calibration" {
  found = calibration(estimates([
    good_day(:sail, confidence: 60),
    poor_day(:sail, confidence: 80),
    good_day(:sail, run: 19),
  ]))
  expect found == Calibration {
    lean: :uneven,
    said: 767,
    forecast: 767,
    came_off: 667,
    overconfidence: 0,
    typical_miss: 200,
  }
}

// Each morning's forecast gives her call 50%.
fn calibration_of(confidences: [Int]) -> Calibration {
  calibration(estimates(confidences.map(said => poor_day(:sail, confidence: said))))
}

test "an average that's only just over a threshold isn't rounded back under it" {
  over = calibration_of(List.filled(13, 55) + [56])
  expect (over.lean, over.overconfidence) == (:overconfident, 51)
  under = calibration_of(List.filled(13, 45) + [44])
  expect (under.lean, under.overconfidence) == (:underconfident, -51)
  uneven = calibration_of(List.filled(7, 35) + List.filled(6, 65) + [66])
  expect (uneven.lean, uneven.typical_miss) == (:uneven, 151)
}

test "an average that's exactly on a threshold is allowed" {
  expect calibration_of(each([50, 60], [50, 40], [35, 65])).lean == :well_matched
}

test "leaning one way is reported ahead of being uneven" {
  expect [calibration_of([100, 20]).lean, calibration_of([0, 80]).lean]
    == [:overconfident, :underconfident]
}

test "a missed day is put down to the call only if that was weak" {
  expect [good_day(:delay), good_day(:stay), poor_day(:stay), poor_day(:sail, run: 19)].map(day_use)
    == [:worked, :missed_on_weak_call, :missed_on_sound_call, :not_workable]
}

test "a day is missed by a weak call if either of its calls was weak" {
  expect [0, 10].map(run => day_use(delayed(split_forecast(9, 1), :stand_down, run)))
    == [:missed_on_weak_call, :missed_on_sound_call]
  expect day_use(delayed(split_forecast(1, 1), :stand_down, 0)) == :missed_on_weak_call
}

test "a repeat is compared with its own original, on the forecast" {
  expect repeats([good_day(:sail), poor_day(:sail)]).is_empty()
  reviews = [good_day(:sail), poor_day(:sail), poor_day(:stay), good_day(:delay)]
  expect repeats(reviews).map(repeat => repeat.change()) == [:for_the_better, :for_the_worse]
  expect repeats([good_day(:sail), good_day(:sail, run: 19)])[0].change() == :same_call
}

test "a change between two calls that are worth the same is no better" {
  tie = forecast(both: 14, only_late: 1)
  expect Repeat { earlier: reviewed(tie, :sail, 0), later: reviewed(tie, :delay, 0) }.change()
    == :no_better
}
