// An answered morning, with its points split into judgment and luck.
import ./briefing { RunIndex }
import ./logbook { Answer }
import ./queue { Morning }
import ./scoring { Grade }
import ./trip { Departure, fits_within_limits }
import ./weather { Weather }

// A screen can read a review, but can neither make one nor change one.
pub type Review {
  pub readonly number: Int,
  pub readonly morning: Morning,
  pub readonly answer: Answer,
  pub readonly grade: Grade,
  pub readonly actual_run: RunIndex,
}
  // Whatever the weather and her confidence, the grade comes from the briefing and the call.
  claim @grade == scoring.grade(@morning.briefing, :before_buoy, @answer.call)

internal fn Review.new(
  number: Int,
  take morning: Morning,
  answer: Answer,
  actual_run: RunIndex,
) -> Review {
  grade = scoring.grade(morning.briefing, :before_buoy, answer.call)
  Review { number, morning, answer, grade, actual_run }
}

pub fn Review.weather(self) -> Weather { @morning.briefing.runs[@actual_run] }

pub fn Review.came_off(self) -> Bool { @answer.call.comes_off(@morning.briefing.job, @weather()) }

pub fn Review.points(self) -> Int { @answer.call.points(@morning.briefing.job, @weather()) }

pub fn Review.luck(self) -> Int { @points() - @grade.worth }

pub fn Review.would_have_worked(self, departure: Departure) -> Bool {
  @morning.briefing.job.is_workable(departure, @weather())
}

// All that a review says about the day follows from this weather.
pub spec fn Review.is_scored_on(self, day: Weather) -> Bool {
  (job, call) = (@morning.briefing.job, @answer.call)

  @weather() == day
    and @came_off() == call.comes_off(job, day)
    and @points() == call.points(job, day)
    and @luck() == call.points(job, day) - call.worth(@morning.briefing, :before_buoy)
    and every departure: Departure {
      @would_have_worked(departure) == fits_within_limits(job, departure, day)
    }
}

// The job could have been done and wasn't, because she stayed in or picked the wrong time.
pub fn Review.is_missed_day(self) -> Bool {
  claim result == (@points() <= 0 and any departure: Departure { @would_have_worked(departure) })

  match @answer.call {
    :sail => not @came_off() and @would_have_worked(:late)
    :delay => not @came_off() and @would_have_worked(:early)
    :stay => not @came_off()
  }
}

pub table Verdict | is_sound: Bool | came_off: Bool {
  earned          | true           | true
  unlucky         | true           | false
  lucky           | false          | true
  misjudged       | false          | false
  too_cautious    | false          | true
  fair_caution    | true           | false
}

pub fn Review.verdict(self) -> Verdict {
  spec call = @answer.call
  claim result.is_sound == @grade.is_sound() and result.came_off == @came_off()
  claim (result == :fair_caution)
    == (@grade.is_sound()
      and call == :stay
      and any departure: Departure { @would_have_worked(departure) })
  claim (result == :too_cautious) == (not @grade.is_sound() and @came_off() and @luck() == 0)

  // She's called cautious only for a call that risked nothing.
  claim if result == :too_cautious { call == :stay or (call == :delay and @grade.support == 20) }

  // A verdict speaks of luck only if there was some, and of that sort.
  claim if result == :lucky { @luck() > 0 }
  claim if result == :unlucky { @luck() < 0 }

  match (@grade.is_sound(), @came_off()) {
    (true, true) => :earned
    (true, false) => if @answer.call == :stay { :fair_caution } else { :unlucky }
    (false, true) => if @luck() == 0 { :too_cautious } else { :lucky }
    (false, false) => :misjudged
  }
}
