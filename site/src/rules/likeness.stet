// The ways that two briefings can be alike. A repeat has to have its original's odds, and not its
// picture.
import ./briefing { Briefing }
import ./buoy { Half }
import ./scoring { Call, Rules, grade }
import ./weather { Weather, is_moved }

// Each first call comes off in as many runs of one briefing as of the other.
pub spec fn has_same_support(one: Briefing, other: Briefing) -> Bool {
  every call: Call { call.support(one) == call.support(other) }
}

// The late trip works in as many runs of each half.
pub fn has_same_halves(one: Briefing, other: Briefing) -> Bool {
  claim result == every half: Half { half.workable_runs(one) == half.workable_runs(other) }

  Half.all.all(half => half.workable_runs(one) == half.workable_runs(other))
}

// Every first call has the same grade, and each report from the buoy leaves the same odds.
pub spec fn is_same_decision(one: Briefing, other: Briefing) -> Bool {
  has_same_halves(one, other) and every rules: Rules {
    every call: Call { grade(one, rules, call) == grade(other, rules, call) }
  }
}

pub proof fn same_odds_make_the_same_decision(one: Briefing, other: Briefing) {
  claim if has_same_support(one, other) and has_same_halves(one, other) {
    is_same_decision(one, other)
  }
}

// The job is as long, and each run is one of the original's with other numbers on it.
pub spec fn is_same_picture(shown: Briefing, original: Briefing) -> Bool {
  shown.job.work_hours == original.job.work_hours and every run in shown.runs {
    any source in original.runs {
      is_moved(run.waves, source.waves) and is_moved(run.wind, source.wind)
    }
  }
}

pub spec fn has_new_lines(run: Weather, original: Briefing) -> Bool {
  every seen in original.runs {
    not is_moved(run.waves, seen.waves) and not is_moved(run.wind, seen.wind)
  }
}

pub spec fn is_another_picture(repeat: Briefing, original: Briefing) -> Bool {
  repeat.job.work_hours != original.job.work_hours
    and every run in repeat.runs { has_new_lines(run, original) }
}

// A repeat is drawn to differ from the undisguised day, but it's the disguised one that she saw.
pub proof fn differs_from_its_disguise(repeat: Briefing, shown: Briefing, day: Briefing) {
  claim if is_another_picture(repeat, day) and is_same_picture(shown, day) {
    is_another_picture(repeat, shown)
  }
}
