// Everything that counts in a morning's decision. All of it is on the screen before she answers,
// and it has no field for what the weather does.
import ./trip { Departure, Job, fits_within_limits }
import ./weather { Weather }

pub const run_count = 20

pub type RunIndex = Int where 0 <= it < run_count
pub type RunCount = Int where 0 <= it <= run_count

// Each run of the forecast is one way that the day could go, and they're all equally likely.
pub type Runs = List<Weather> where it.size == run_count

pub data Briefing { job: Job, runs: Runs }

pub fn Briefing.workable_runs(self, departure: Departure) -> RunCount {
  claim result == @runs.count(run => fits_within_limits(@job, departure, run))

  @runs.count(run => @job.is_workable(departure, run))
}
