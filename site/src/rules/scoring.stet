// Scores a call twice: on the forecast, which is judgment, and on the weather, which adds luck.
import ./briefing { Briefing, RunCount, run_count }
import ./buoy { Half, the_halves_add_up }
import ./second_call { best_second_call }
import ./trip { Departure, Job, fits_within_limits }
import ./weather { Weather }

pub table Call | departure: Departure? | reward: Int {
  sail         | :early                | 100
  delay        | :late                 | 80
  stay         | none                  | 0
}

// In a queue that was begun before the buoy came in, a delay commits the crew blind.
pub type Rules = before_buoy | with_buoy

pub fn Call.waits_for_buoy(self, rules: Rules) -> Bool { self == :delay and rules == :with_buoy }

pub const failed_trip_cost = 200

// One run of the forecast moves the worth of sailing by this much. A call that's no further than
// this from the best one is still sound, so that a near tie isn't marked as a mistake.
pub const close_call_margin = 15

// A trip comes off if it's workable, and staying comes off if neither trip would have been.
pub fn Call.comes_off(self, job: Job, weather: Weather) -> Bool {
  spec early = fits_within_limits(job, :early, weather)
  spec late = fits_within_limits(job, :late, weather)
  claim result == match self {
    :sail => early
    :delay => late
    :stay => not (early or late)
  }

  match @departure {
    some(departure) => job.is_workable(departure, weather)
    none => not job.is_workable(:early, weather) and not job.is_workable(:late, weather)
  }
}

// A delay scores this only if the crew then goes.
pub fn Call.points(self, job: Job, weather: Weather) -> Int {
  claim result == match self {
    :sail => if fits_within_limits(job, :early, weather) { 100 } else { -200 }
    :delay => if fits_within_limits(job, :late, weather) { 80 } else { -200 }
    :stay => 0
  }

  if self == :stay { return 0 }
  if @comes_off(job, weather) { @reward } else { -failed_trip_cost }
}

// How many runs of the forecast the call comes off in.
pub fn Call.support(self, briefing: Briefing) -> RunCount {
  spec job = briefing.job
  claim result == match self {
    :sail => briefing.workable_runs(:early)
    :delay => briefing.workable_runs(:late)
    :stay => briefing.runs.count(
      run => not fits_within_limits(job, :early, run) and not fits_within_limits(job, :late, run)
    )
  }

  briefing.runs.count(run => @comes_off(briefing.job, run))
}

// The points that the call earns on average, over all the runs of the forecast. Waiting for the
// buoy is worth the average of the two halves' better second calls.
pub fn Call.worth(self, briefing: Briefing, rules: Rules) -> Int {
  claim if self == :delay and rules == :with_buoy {
    2 * result == worth_after(briefing, :calmer) + worth_after(briefing, :rougher)
  } else {
    result * run_count == briefing.runs.sum(run => @points(briefing.job, run))
  }

  if self == :stay { return 0 }
  if @waits_for_buoy(rules) {
    return (worth_after(briefing, :calmer) + worth_after(briefing, :rougher)) / 2
  }

  good_runs = @support(briefing)
  (good_runs * @reward - (run_count - good_runs) * failed_trip_cost) / run_count
}

fn worth_after(briefing: Briefing, half: Half) -> Int {
  spec workable = half.workable_runs(briefing)
  claim 10 * result == max(80 * workable - 200 * (10 - workable), 10 * -20)

  best_second_call(briefing, half).worth(briefing, half)
}

// The page's rule of thumb is how many workable runs each trip needs, to beat staying ashore. With
// the buoy, a delay needs them in at least one half.
pub const runs_to_sail = 14
pub const runs_to_delay_blind = 15
pub const runs_to_wait = 8

pub proof fn the_rule_of_thumb_is_exact(briefing: Briefing, rules: Rules) {
  spec staying = Call.stay.worth(briefing, rules)
  claim (Call.sail.worth(briefing, rules) > staying)
    == (briefing.workable_runs(:early) >= runs_to_sail)
  claim (Call.delay.worth(briefing, rules) > staying) == match rules {
    :before_buoy => briefing.workable_runs(:late) >= runs_to_delay_blind
    :with_buoy => any half: Half { half.workable_runs(briefing) >= runs_to_wait }
  }
}

// A tie goes to the safer call: staying, and then the delay.
pub fn best_call(briefing: Briefing, rules: Rules) -> Call {
  claim every other: Call {
    result.worth(briefing, rules) >= other.worth(briefing, rules)
  }

  // This is the rule of thumb that the page gives her.
  claim (result == :stay)
    == (briefing.workable_runs(:early) < 14 and match rules {
      :before_buoy => briefing.workable_runs(:late) < 15
      :with_buoy => every half: Half { half.workable_runs(briefing) < 8 }
    })

  var best = Call.stay
  if Call.delay.worth(briefing, rules) > best.worth(briefing, rules) { best = :delay }
  if Call.sail.worth(briefing, rules) > best.worth(briefing, rules) { best = :sail }
  best
}

pub type Worth = Int where -failed_trip_cost <= it <= 100

pub data Grade { worth: Worth, best: Call, best_worth: Worth, support: RunCount }

pub fn Grade.points_given_up(self) -> Int { @best_worth - @worth }

// The chance that the call comes off, in percent.
pub fn Grade.chance(self) -> Int {
  claim result == 5 * @support

  @support * 100 / run_count
}

pub fn Grade.is_sound(self) -> Bool { @points_given_up() <= close_call_margin }

// This isn't given the actual weather, so it can't grade with hindsight.
pub fn grade(briefing: Briefing, rules: Rules, call: Call) -> Grade {
  claim result.worth == call.worth(briefing, rules) and result.support == call.support(briefing)
  claim result.best_worth == result.best.worth(briefing, rules)
  claim every other: Call { other.worth(briefing, rules) <= result.best_worth }
  claim result.is_sound() == (every other: Call {
    other.worth(briefing, rules) - call.worth(briefing, rules) <= 15
  })

  // The trainer never praises a trip that fails in two runs out of five, or more.
  claim if call.departure is some(departure) and briefing.workable_runs(departure) <= 12 {
    call.waits_for_buoy(rules) or not result.is_sound()
  }

  // Nor a wait for the buoy, if she should stand down whatever it reports.
  claim if call.waits_for_buoy(rules) and (every half: Half { half.workable_runs(briefing) <= 6 }) {
    not result.is_sound()
  }

  // Nor does it praise staying ashore when a trip works in four runs out of five, or more.
  claim every departure: Departure {
    if call == :stay and briefing.workable_runs(departure) >= 16 { not result.is_sound() }
  }

  proof the_halves_add_up(briefing)
  best = best_call(briefing, rules)
  Grade {
    worth: call.worth(briefing, rules),
    best,
    best_worth: best.worth(briefing, rules),
    support: call.support(briefing),
  }
}
