// A run's worst readings during a trip, for someone who'd rather have numbers than lines.
import ./trip { Departure, Job }
import ./weather { Hour, Readings, Weather }

pub data Peaks { transfer_waves: Int, boat_waves: Int, wind: Int }

pub fn peaks(job: Job, departure: Departure, weather: Weather) -> Peaks {
  // The three numbers tell her as much as the lines do.
  claim job.is_workable(departure, weather)
    == (job.is_home_in_time(departure)
      and result.transfer_waves <= job.limits.transfer_waves
      and result.boat_waves <= job.limits.boat_waves
      and result.wind <= job.limits.wind)

  // Each number is the tightest limit that the run would pass, whatever the crew's limits are.
  claim every other: Job {
    if other.passage_hours == job.passage_hours and other.work_hours == job.work_hours {
      other.is_workable(departure, weather)
        == (other.is_home_in_time(departure)
          and result.transfer_waves <= other.limits.transfer_waves
          and result.boat_waves <= other.limits.boat_waves
          and result.wind <= other.limits.wind)
    }
  }

  [out, up, _, down, home] = job.legs(departure)
  Peaks {
    transfer_waves: max(
      highest(weather.waves, up.from, up.to),
      highest(weather.waves, down.from, down.to),
    ),
    boat_waves: highest(weather.waves, out.from, home.to),
    wind: highest(weather.wind, up.from, down.to),
  }
}

fn highest(readings: Readings, from: Hour, to: Hour) -> Int {
  require from <= to
  claim every hour in from..=to { readings[hour] <= result }
  claim any hour in from..=to { readings[hour] == result }

  readings[from..=to].max() else panic("a leg has a reading")
}
