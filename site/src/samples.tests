// Hand-made days for the tests of the rules.
import ./trip { Job, Limits }
import ./weather { Weather }

// Leaving early, this is out 0-2, up 2-3, at work 3-7, down 7-8 and home 8-10.
pub const sample_job = Job {
  passage_hours: 2,
  work_hours: 4,
  limits: Limits { transfer_waves: 150, boat_waves: 200, wind: 120, home_by: 13 },
}

pub fn calm() -> Weather {
  Weather { waves: List.filled(15, 80), wind: List.filled(15, 60) }
}

pub fn waves_at(hour: Int, height: Int) -> Weather {
  var day = calm()
  day.waves[hour] = height
  day
}

pub fn wind_at(hour: Int, speed: Int) -> Weather {
  var day = calm()
  day.wind[hour] = speed
  day
}
