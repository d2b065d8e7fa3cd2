// A finished morning, with its points split into judgment and luck.
import ./briefing { RunIndex }
import ./buoy { Half, half_of, the_halves_add_up }
import ./logbook { Answer, Confidence }
import ./queue { Morning }
import ./scoring { Grade, Rules }
import ./second_call { SecondCall, SecondGrade }
import ./trip { Departure, fits_within_limits }
import ./weather { Weather }

// What the buoy reported, and the call that she then made.
pub data Second { half: Half, call: SecondCall, confidence: Confidence, grade: SecondGrade }

// A screen can read a review, but can neither make one nor change one.
pub type Review {
  pub readonly number: Int,
  pub readonly morning: Morning,
  pub readonly rules: Rules,
  pub readonly answer: Answer,
  // This is the first call's.
  pub readonly grade: Grade,
  pub readonly second: Second?,
  pub readonly actual_run: RunIndex,
}
  // Whatever the weather and her confidence, the grade comes from the briefing and the call.
  claim @grade == scoring.grade(@morning.briefing, @rules, @answer.call)
  claim (@second is not none) == (@rules == :with_buoy and @answer.call == :delay)
  // A second call is graded on those and the buoy's report, which is true.
  claim if @second is some(second) {
    second.grade == second.call.grade(@morning.briefing, second.half)
      and second.half == half_of(@morning.briefing, @actual_run)
      and @answer.second?.call == second.call
      and @answer.second?.confidence == second.confidence
  }

internal fn Review.new(
  number: Int,
  take morning: Morning,
  rules: Rules,
  answer: Answer,
  actual_run: RunIndex,
) -> Review {
  require not answer.is_waiting(rules)

  grade = scoring.grade(morning.briefing, rules, answer.call)
  var second: Second? = none
  if answer.call.waits_for_buoy(rules) and answer.second is some(given) {
    half = half_of(morning.briefing, actual_run)
    second = Second {
      half,
      call: given.call,
      confidence: given.confidence,
      grade: given.call.grade(morning.briefing, half),
    }
  }

  Review { number, morning, rules, answer, grade, second, actual_run }
}

pub fn Review.weather(self) -> Weather { @morning.briefing.runs[@actual_run] }

pub fn Review.has_stood_down(self) -> Bool { @second?.call == :stand_down }

// The trip that the crew set out on.
pub fn Review.departure(self) -> Departure? {
  if @has_stood_down() { none } else { @answer.call.departure }
}

// Whether the morning's last call came off.
pub fn Review.came_off(self) -> Bool {
  second = @second else return @answer.call.comes_off(@morning.briefing.job, @weather())
  second.call.comes_off(@morning.briefing.job, @weather())
}

pub fn Review.points(self) -> Int {
  second = @second else return @answer.call.points(@morning.briefing.job, @weather())
  second.call.points(@morning.briefing.job, @weather())
}

pub fn Review.judgment(self) -> Int {
  claim result == match @second {
    none => @answer.call.worth(@morning.briefing, @rules)
    some(second) => @grade.worth - (second.grade.best_worth - second.grade.worth)
  }

  second = @second else return @grade.worth
  @grade.worth - second.grade.points_given_up()
}

pub fn Review.luck(self) -> Int { @points() - @judgment() }

pub fn Review.is_sound(self) -> Bool {
  claim result == (@grade.is_sound() and if @second is some(second) { second.grade.is_sound() })

  @grade.is_sound() and (@second?.grade.is_sound() else true)
}

pub fn Review.would_have_worked(self, departure: Departure) -> Bool {
  @morning.briefing.job.is_workable(departure, @weather())
}

// How sure she was of one call, and the chance that it had, both in percent.
pub data Estimate { said: Confidence, chance: Int, came_off: Bool }

// There's one for each call. A delay comes off if the late trip works, whatever she then does.
pub fn Review.estimates(self) -> List<Estimate> {
  claim result.size == if @second is none { 1 } else { 2 }
  claim result[0] == Estimate {
    said: @answer.confidence,
    chance: 5 * @answer.call.support(@morning.briefing),
    came_off: @answer.call.comes_off(@morning.briefing.job, @weather()),
  }

  claim if @second is some(second) {
    result[1] == Estimate {
      said: second.confidence,
      chance: 10 * second.call.support(@morning.briefing, second.half),
      came_off: second.call.comes_off(@morning.briefing.job, @weather()),
    }
  }

  first = Estimate {
    said: @answer.confidence,
    chance: @grade.chance(),
    came_off: @answer.call.comes_off(@morning.briefing.job, @weather()),
  }

  second = @second else return [first]
  [
    first,
    Estimate { said: second.confidence, chance: second.grade.chance(), came_off: @came_off() },
  ]
}

// All that a review says about the day follows from this weather.
pub spec fn Review.is_scored_on(self, day: Weather) -> Bool {
  job = @morning.briefing.job
  (came_off, points) = match @second {
    none => (@answer.call.comes_off(job, day), @answer.call.points(job, day))
    some(second) => (second.call.comes_off(job, day), second.call.points(job, day))
  }

  @weather() == day
    and @came_off() == came_off
    and @points() == points
    and @luck() == points - @judgment()
    and every departure: Departure {
      @would_have_worked(departure) == fits_within_limits(job, departure, day)
    }
}

// The job could have been done and wasn't, because she stayed in or picked the wrong time.
pub fn Review.is_missed_day(self) -> Bool {
  claim result == (@points() <= 0 and any departure: Departure { @would_have_worked(departure) })

  match @departure() {
    some(:early) => not @came_off() and @would_have_worked(:late)
    some(:late) => not @came_off() and @would_have_worked(:early)
    none => @would_have_worked(:early) or @would_have_worked(:late)
  }
}

// A wait is wasted whether or not standing down comes off.
pub table Verdict | is_sound: Bool | came_off: Bool? {
  earned          | true           | true
  unlucky         | true           | false
  lucky           | false          | true
  misjudged       | false          | false
  too_cautious    | false          | true
  fair_caution    | true           | false
  wasted_wait     | false          | none
}

pub fn Review.verdict(self) -> Verdict {
  spec call = @answer.call
  spec stood_down = @second?.call == :stand_down
  claim result.is_sound == @is_sound()
  claim (result == :wasted_wait) == (stood_down and not @grade.is_sound())
  claim result == :wasted_wait or result.came_off == @came_off()
  claim (result == :fair_caution)
    == (@is_sound()
      and ((call == :stay and any departure: Departure { @would_have_worked(departure) })
        or (stood_down and @would_have_worked(:late))))
  claim result == :wasted_wait
    or (result == :too_cautious)
      == (not @is_sound() and @came_off() and (@luck() == 0 or stood_down))

  // She's called cautious only for a call that risked nothing.
  claim if result == :too_cautious {
    call == :stay or stood_down or (call == :delay and @grade.support == 20)
  }

  // A verdict speaks of luck only if there was some, and of that sort.
  claim if result == :lucky { @luck() > 0 }
  claim if result == :unlucky { @luck() < 0 }

  proof the_halves_add_up(@morning.briefing)
  if @has_stood_down() and not @grade.is_sound() { return :wasted_wait }
  stayed_in = @departure() is none
  match (@is_sound(), @came_off()) {
    (true, true) => :earned
    (true, false) => if stayed_in { :fair_caution } else { :unlucky }
    (false, true) => if stayed_in or @luck() == 0 { :too_cautious } else { :lucky }
    (false, false) => :misjudged
  }
}
