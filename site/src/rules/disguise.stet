// Makes a briefing look like another day without changing how often a call comes off.
import ./briefing { Briefing, RunIndex }
import ./likeness { has_same_support, is_same_picture }
import ./scoring { Call }
import ./trip { Departure, Job, Limits }
import ./weather { Weather }

// The readings and their limits all rise by the same amounts, and the runs are renumbered.
pub data Disguise { extra_waves: Int, extra_wind: Int, first_run: RunIndex }

// Each call comes off in as many runs as on the original.
pub fn Disguise.apply(self, original: Briefing) -> Briefing {
  claim has_same_support(result, original)
  claim is_same_picture(result, original)

  raised = @raise(original)
  disguised = renumber(raised, @first_run)
  disguised
}

fn Disguise.raise(self, original: Briefing) -> Briefing {
  claim every call: Call { call.support(result) == call.support(original) }

  job = @raise_limits(original.job)
  runs = original.runs.map(run => @raise_weather(run))
  prove every run in original.runs {
    every call: Call {
      call.comes_off(job, @raise_weather(run)) == call.comes_off(original.job, run)
    }
  }

  Briefing { job, runs }
}

fn renumber(original: Briefing, first_run: RunIndex) -> Briefing {
  claim every call: Call { call.support(result) == call.support(original) }

  Briefing { ..original, runs: original.runs[first_run..] + original.runs[..first_run] }
}

fn Disguise.raise_limits(self, job: Job) -> Job {
  limits = Limits {
    ..job.limits,
    transfer_waves: job.limits.transfer_waves + @extra_waves,
    boat_waves: job.limits.boat_waves + @extra_waves,
    wind: job.limits.wind + @extra_wind,
  }

  Job { ..job, limits }
}

fn Disguise.raise_weather(self, run: Weather) -> Weather {
  Weather {
    waves: run.waves.map(height => height + @extra_waves),
    wind: run.wind.map(speed => speed + @extra_wind),
  }
}
