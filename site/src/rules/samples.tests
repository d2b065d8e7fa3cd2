// Hand-made days for the tests of the rules.
import ./briefing { Briefing }
import ./logbook { Answer, SecondAnswer }
import ./queue { Morning }
import ./review { Review }
import ./scoring { Call }
import ./second_call { SecondCall }
import ./setting { setting_for }
import ./trip { Job, Limits }
import ./weather { Weather }

// Leaving early, this is out 0-2, up 2-3, at work 3-7, down 7-8 and home 8-10.
pub const sample_job = Job {
  passage_hours: 2,
  work_hours: 4,
  limits: Limits { transfer_waves: 150, boat_waves: 200, wind: 120, home_by: 13 },
}

pub fn calm() -> Weather {
  Weather { waves: List.filled(15, 80), wind: List.filled(15, 60) }
}

pub fn waves_at(hour: Int, height: Int) -> Weather {
  var day = calm()
  day.waves[hour] = height
  day
}

pub fn wind_at(hour: Int, speed: Int) -> Weather {
  var day = calm()
  day.wind[hour] = speed
  day
}

// A forecast for `sample_job`, with so many runs in which both trips work, only the early one
// does, and only the late one does. Neither works in the rest.
pub fn forecast(both: Int = 0, only_early: Int = 0, only_late: Int = 0) -> Briefing {
  runs = List.filled(both, calm())
    + List.filled(only_early, waves_at(11, 160))
    + List.filled(only_late, waves_at(2, 160))
    + List.filled(20 - both - only_early - only_late, wind_at(6, 150))
  Briefing { job: sample_job, runs }
}

// A forecast whose calmer half is runs 0 to 9. The late trip works in the first so many runs of
// each half, and the early trip in none.
pub fn split_forecast(calmer: Int, rougher: Int) -> Briefing {
  runs = [calmer, rougher].flat_map(
    workable => List.filled(workable, waves_at(2, 160))
      + List.filled(10 - workable, wind_at(6, 150))
  )
  Briefing { job: sample_job, runs }
}

// A morning with one call, in a queue from before the buoy.
pub fn reviewed(
  briefing: Briefing,
  call: Call,
  actual_run: Int,
  confidence: Int = 70,
  puzzle: Int = 0,
) -> Review {
  morning = Morning { puzzle, setting: setting_for(0, :swell), briefing }
  Review(1, morning, :before_buoy, Answer { call, confidence }, actual_run)
}

// She's 50% sure of the delay, and 70% sure of the second call.
pub fn delayed(briefing: Briefing, call: SecondCall, actual_run: Int) -> Review {
  morning = Morning { puzzle: 0, setting: setting_for(0, :swell), briefing }
  second = SecondAnswer { call, confidence: 70 }
  Review(1, morning, :with_buoy, Answer { call: :delay, confidence: 50, second }, actual_run)
}
