// The two halves of a forecast. After a delay, the buoy reports which one the weather is in.
import ./briefing { Briefing, RunIndex, run_count }
import ./trip { Departure, fits_within_limits }
import ./weather { Weather }

pub type Half = calmer | rougher

pub const half_size = 10

pub type HalfCount = Int where 0 <= it <= half_size

// The buoy measures the waves at the late departure's hour.
pub fn height_at_buoy(weather: Weather) -> Int { weather.waves[Departure.late.hour] }

// The calmest run comes first, and a tie goes to the lower number.
fn ranking(briefing: Briefing) -> List<RunIndex> {
  claim is_permutation(result, range_list(0, 20))

  runs: List<RunIndex> = List.filled_by(run_count, run => run)
  prove runs == range_list(0, 20)
  runs.sorted_by(run => (height_at_buoy(briefing.runs[run]), run))
}

pub fn Half.runs(self, briefing: Briefing) -> List<RunIndex> {
  claim result.size == 10

  ranked = ranking(briefing)
  if self == :calmer { ranked[..half_size] } else { ranked[half_size..] }
}

// The ways that the day can still go, once the buoy has reported this half.
pub fn Half.weathers(self, briefing: Briefing) -> List<Weather> {
  @runs(briefing).map(run => briefing.runs[run])
}

pub fn half_of(briefing: Briefing, run: RunIndex) -> Half {
  // The buoy never lies.
  claim result.runs(briefing).has(run)

  prove range_list(0, 20)[run] == run
  if Half.calmer.runs(briefing).has(run) { :calmer } else { :rougher }
}

// How many of this half's runs the late trip works in.
pub fn Half.workable_runs(self, briefing: Briefing) -> HalfCount {
  claim result == @weathers(briefing).count(run => fits_within_limits(briefing.job, :late, run))

  @weathers(briefing).count(run => briefing.job.is_workable(:late, run))
}

pub proof fn the_halves_split_the_runs(briefing: Briefing) {
  spec calmer = Half.calmer.runs(briefing)
  spec rougher = Half.rougher.runs(briefing)
  claim is_permutation(calmer + rougher, range_list(0, 20))
  claim every calm in calmer {
    every rough in rougher {
      (calm_height, rough_height) = (briefing.runs[calm].waves[3], briefing.runs[rough].waves[3])
      calm_height < rough_height or (calm_height == rough_height and calm < rough)
    }
  }

  claim every half: Half {
    every run in half.runs(briefing) { half_of(briefing, run) == half }
  }

  prove calmer + rougher == ranking(briefing)
}

pub proof fn the_halves_add_up(briefing: Briefing) {
  spec calmer = Half.calmer.runs(briefing)
  spec rougher = Half.rougher.runs(briefing)
  claim Half.calmer.workable_runs(briefing) + Half.rougher.workable_runs(briefing)
    == briefing.workable_runs(:late)

  prove calmer + rougher == ranking(briefing)
  prove range_list(0, 20).map(run => briefing.runs[run]) == briefing.runs
  permutation_map(calmer + rougher, range_list(0, 20), run => briefing.runs[run])
  prove is_permutation(
    Half.calmer.weathers(briefing) + Half.rougher.weathers(briefing),
    briefing.runs,
  )
}
