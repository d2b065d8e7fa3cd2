// Scores the call that follows the buoy's report, on the ten runs that the report leaves.
import ./briefing { Briefing }
import ./buoy { Half, HalfCount, half_size }
import ./scoring { Call, Worth, failed_trip_cost }
import ./trip { Job, fits_within_limits }
import ./weather { Weather }

pub type SecondCall = go | stand_down

pub const stand_down_cost = 20

// The page's rule of thumb is how many of the ten runs have to work, for going to be sound.
pub const runs_to_go = 7

pub fn SecondCall.comes_off(self, job: Job, weather: Weather) -> Bool {
  claim result == (fits_within_limits(job, :late, weather) == (self == :go))

  works = job.is_workable(:late, weather)
  if self == :go { works } else { not works }
}

pub fn SecondCall.points(self, job: Job, weather: Weather) -> Int {
  claim result == match self {
    :go => if fits_within_limits(job, :late, weather) { 80 } else { -200 }
    :stand_down => -20
  }

  if self == :go { Call.delay.points(job, weather) } else { -stand_down_cost }
}

// How many of the half's runs the call comes off in.
pub fn SecondCall.support(self, briefing: Briefing, half: Half) -> HalfCount {
  claim result == half.weathers(briefing).count(run => @comes_off(briefing.job, run))

  workable = half.workable_runs(briefing)
  if self == :go { workable } else { half_size - workable }
}

// The points that the call earns on average, over the half's runs.
pub fn SecondCall.worth(self, briefing: Briefing, half: Half) -> Worth {
  claim result * 10 == half.weathers(briefing).sum(run => @points(briefing.job, run))

  if self == :stand_down { return -stand_down_cost }
  good_runs = half.workable_runs(briefing)
  (good_runs * Call.delay.reward - (half_size - good_runs) * failed_trip_cost) / half_size
}

pub data SecondGrade { worth: Worth, best: SecondCall, best_worth: Worth, support: HalfCount }

pub fn SecondGrade.points_given_up(self) -> Int { @best_worth - @worth }

// The chance that the call comes off, in percent.
pub fn SecondGrade.chance(self) -> Int {
  claim result == 10 * @support

  @support * 100 / half_size
}

pub fn SecondGrade.is_sound(self) -> Bool { @points_given_up() == 0 }

// Of the actual weather, this is given only the half that the buoy reported.
pub fn SecondCall.grade(self, briefing: Briefing, half: Half) -> SecondGrade {
  claim result.worth == @worth(briefing, half) and result.support == @support(briefing, half)
  claim result.best_worth == result.best.worth(briefing, half)
  claim every other: SecondCall { other.worth(briefing, half) <= result.best_worth }
  claim result.is_sound() == (self == result.best)

  // The rule of thumb is exact, so going is never praised if it fails in two runs out of five.
  claim result.is_sound() == ((self == :go) == (half.workable_runs(briefing) >= runs_to_go))

  best = best_second_call(briefing, half)
  SecondGrade {
    worth: @worth(briefing, half),
    best,
    best_worth: best.worth(briefing, half),
    support: @support(briefing, half),
  }
}

pub fn best_second_call(briefing: Briefing, half: Half) -> SecondCall {
  is_worth_going = SecondCall.go.worth(briefing, half) > SecondCall.stand_down.worth(briefing, half)
  if is_worth_going { :go } else { :stand_down }
}
