// What a queue's answered mornings add up to.
import ./queue { queue_length }
import ./review { Estimate, Review }
import ./trip { Departure }

pub data Totals { judgment: Int, luck: Int, points: Int, best_judgment: Int, sound_mornings: Int }

pub fn totals(reviews: [Review]) -> Totals {
  claim result.judgment == reviews.sum(review => review.judgment())
  claim result.points == reviews.sum(review => review.points())
  claim result.best_judgment == reviews.sum(review => review.grade.best_worth)
  claim result.sound_mornings == reviews.count(review => review.is_sound())
  claim result.judgment + result.luck == result.points

  Totals {
    judgment: reviews.sum(review => review.judgment()),
    luck: reviews.sum(review => review.luck()),
    points: reviews.sum(review => review.points()),
    best_judgment: reviews.sum(review => review.grade.best_worth),
    sound_mornings: reviews.count(review => review.is_sound()),
  }
}

// The ways that a call can fall short of the best one.
pub type Slip = too_bold | too_cautious | wrong_time | poor_wait

fn first_slip(review: Review) -> Slip {
  if review.answer.call == :stay { return :too_cautious }
  if review.grade.best != :stay { return :wrong_time }
  if review.second is none { :too_bold } else { :poor_wait }
}

fn given_up_on(review: Review, kind: Slip) -> Int {
  first = if first_slip(review) == kind { review.grade.points_given_up() } else { 0 }
  second = review.second else return first
  second_slip: Slip = if second.call == :go { :too_bold } else { :too_cautious }
  first + (if second_slip == kind { second.grade.points_given_up() } else { 0 })
}

pub fn points_given_up(reviews: [Review], kind: Slip) -> Int {
  reviews.sum(review => given_up_on(review, kind))
}

// Every point of judgment that she gave up is put down to exactly one slip.
pub proof fn slips_add_up(reviews: [Review]) {
  claim points_given_up(reviews, :too_bold)
      + points_given_up(reviews, :too_cautious)
      + points_given_up(reviews, :wrong_time)
      + points_given_up(reviews, :poor_wait)
    == totals(reviews).best_judgment - totals(reviews).judgment
}

pub type Lean = overconfident | underconfident | uneven | well_matched

// The figures are averages for showing, in tenths of a percent. `overconfidence` is how far her
// confidence was above the forecast's chance, and `typical_miss` is how far it was in either
// direction.
pub data Calibration {
  lean: Lean,
  said: Int,
  forecast: Int,
  came_off: Int,
  overconfidence: Int,
  typical_miss: Int,
}

// Confidence is stated in tens and the forecast comes in fives, so a perfect reader can be 5 out.
const allowed_gap = 5
const allowed_miss = 15

// Every call counts, each against its own chance.
pub fn estimates(reviews: [Review]) -> List<Estimate> {
  reviews.flat_map(review => review.estimates())
}

// This compares her with the forecast and not with the weather, which over a fortnight is mostly
// luck.
pub fn calibration(calls: [Estimate]) -> Calibration {
  require not calls.is_empty()
  spec all_said = calls.sum(call => call.said)
  spec all_chances = calls.sum(call => call.chance)
  spec all_misses = calls.sum(call => (call.said - call.chance).abs())
  spec excess = all_said - all_chances
  claim (result.lean == :overconfident) == (excess > 5 * calls.size)
  claim (result.lean == :underconfident) == (excess < -5 * calls.size)
  claim (result.lean == :uneven)
    == (excess.abs() <= 5 * calls.size and all_misses > 15 * calls.size)

  claim is_average(result.said, all_said, calls.size)
  claim is_average(result.forecast, all_chances, calls.size)
  claim is_average(result.came_off, 100 * calls.count(call => call.came_off), calls.size)
  claim is_average(result.overconfidence, excess, calls.size)
  claim is_average(result.typical_miss, all_misses, calls.size)

  // The figure that she's shown never contradicts the finding. Past 14 calls, that takes the
  // figures being in fives, as the form's and the forecast's are.
  claim if calls.size <= queue_length
      or (calls.size <= 2 * queue_length
        and calls.all(call => call.said % 5 == 0 and call.chance % 5 == 0)) {
    (result.lean == :overconfident) == (result.overconfidence > 50)
      and (result.lean == :underconfident) == (result.overconfidence < -50)
      and (if result.lean == :uneven { result.typical_miss > 150 })
  }

  // She's never faulted if she was within 5 points of the forecast on every call.
  claim if calls.all(call => -5 <= call.said - call.chance <= 5) { result.lean == :well_matched }

  count = calls.size
  said = calls.sum(call => call.said)
  forecast = calls.sum(call => call.chance)
  miss = calls.sum(call => (call.said - call.chance).abs())
  prove if calls.all(call => call.said % 5 == 0 and call.chance % 5 == 0) {
    (said - forecast) % 5 == 0 and miss % 5 == 0
  } by {
    fives_add_up_to_fives(calls)
  }

  Calibration {
    lean: lean(said - forecast, miss, count),
    said: average(said, count),
    forecast: average(forecast, count),
    came_off: average(100 * calls.count(call => call.came_off), count),
    overconfidence: average(said - forecast, count),
    typical_miss: average(miss, count),
  }
}

proof fn fives_add_up_to_fives(calls: [Estimate]) {
  claim if calls.all(call => call.said % 5 == 0 and call.chance % 5 == 0) {
    calls.sum(call => call.said) % 5 == 0
      and calls.sum(call => call.chance) % 5 == 0
      and calls.sum(call => (call.said - call.chance).abs()) % 5 == 0
  }

  if calls.size > 0 { fives_add_up_to_fives(calls[1..]) }
}

// `tenths` is within half a tenth of the exact average.
spec fn is_average(tenths: Int, sum: Int, count: Int) -> Bool {
  -count <= 2 * (tenths * count - 10 * sum) <= count
}

// This takes sums over the calls, since rounding an average could move it across a threshold.
fn lean(gap: Int, miss: Int, count: Size) -> Lean {
  if gap > allowed_gap * count { return :overconfident }
  if gap < -allowed_gap * count { return :underconfident }
  if miss > allowed_miss * count { :uneven } else { :well_matched }
}

// Rounds to the nearest tenth, with a half going away from zero.
fn average(sum: Int, count: Size) -> Int {
  require count > 0

  tenths = (20 * sum.abs() + count) / (2 * count)
  if sum < 0 { -tenths } else { tenths }
}

// What became of a day, given the weather that it had.
pub type DayUse = worked | missed_on_weak_call | missed_on_sound_call | not_workable

pub fn day_use(review: Review) -> DayUse {
  spec was_workable = any departure: Departure { review.would_have_worked(departure) }
  claim (result == :not_workable) == not was_workable
  claim (result == :worked) == (review.points() > 0)

  // She's never blamed for a day that she lost on a sound morning.
  claim (result == :missed_on_weak_call) == (review.is_missed_day() and not review.is_sound())

  if review.is_missed_day() {
    return if review.is_sound() { :missed_on_sound_call } else { :missed_on_weak_call }
  }

  if review.points() > 0 { :worked } else { :not_workable }
}

// A morning and its disguised repeat.
pub data Repeat { earlier: Review, later: Review }

// A repeat is listed only once it's been answered, so the report can't warn her of one to come.
pub fn repeats(reviews: [Review]) -> List<Repeat> {
  claim every repeat in result { repeat.earlier.morning.puzzle == repeat.later.morning.puzzle }
  claim every repeat in result {
    any later in 0..reviews.size {
      repeat.later == reviews[later] and reviews[..later].has(repeat.earlier)
    }
  }

  // No repeat is left out.
  claim every later in 0..reviews.size {
    every earlier in 0..later {
      if reviews[earlier].morning.puzzle == reviews[later].morning.puzzle {
        result.any(repeat => repeat.later == reviews[later])
      }
    }
  }

  // Nor is one counted twice.
  claim result.size == repeats_among(reviews, reviews.size)

  var found = List<Repeat>()
  for index, later in reviews {
    if reviews[..index].first_where(other => other.morning.puzzle == later.morning.puzzle)
        is some(earlier) {
      found.push(Repeat { earlier, later })
    }
  }

  found
}

// How many of the first so many mornings have been seen before.
spec fn repeats_among(reviews: [Review], mornings: Int) -> Int {
  if not (0 < mornings <= reviews.size) { return 0 }
  last = mornings - 1
  is_repeat = any earlier in 0..last {
    reviews[earlier].morning.puzzle == reviews[last].morning.puzzle
  }

  repeats_among(reviews, last) + (if is_repeat { 1 } else { 0 })
}

pub table Change | is_same_call: Bool {
  same_call      | true
  much_surer     | true
  much_less_sure | true
  for_the_better | false
  for_the_worse  | false
  no_better      | false
}

// Confidence that moves by this many percentage points, or more, is worth pointing out.
const notable_swing = 30

// Only the first calls are compared, since the buoy may report otherwise on the two mornings.
pub fn Repeat.change(self) -> Change {
  spec said_earlier = @earlier.answer.confidence
  spec said_later = @later.answer.confidence
  claim result.is_same_call == (@earlier.answer.call == @later.answer.call)
  claim if result.is_same_call {
    (result == :much_surer) == (said_later >= said_earlier + 30)
      and (result == :much_less_sure) == (said_later <= said_earlier - 30)
      and (result == :same_call) == (said_earlier - 30 < said_later < said_earlier + 30)
  }

  claim if not result.is_same_call {
    (result == :for_the_better) == (@later.grade.worth > @earlier.grade.worth)
      and (result == :for_the_worse) == (@later.grade.worth < @earlier.grade.worth)
  }

  if @earlier.answer.call == @later.answer.call {
    swing = @later.answer.confidence - @earlier.answer.confidence
    if swing.abs() < notable_swing { return :same_call }
    return if swing > 0 { :much_surer } else { :much_less_sure }
  }

  if @later.grade.worth == @earlier.grade.worth { return :no_better }
  if @later.grade.worth > @earlier.grade.worth { :for_the_better } else { :for_the_worse }
}
