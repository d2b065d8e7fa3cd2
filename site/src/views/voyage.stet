// Where the boat is, and what the weather is, at any moment while a day is played back.
import ../rules/review { Review }
import ../rules/trip { Breach, Departure, Job }
import ../rules/weather { Readings, last_hour }

pub const end_of_day = F64(last_hour)

pub fn reading_at(readings: Readings, hour: F64) -> F64 {
  before = hour.floor().to_int_clamped(0, last_hour - 1)
  F64(readings[before]) + (hour - F64(before)) * F64(readings[before + 1] - readings[before])
}

// This is 0 at the quay and 1 at the turbine.
pub fn distance_out(review: Review, hour: F64) -> F64 {
  departure = review.departure() else return 0.0
  job = review.morning.briefing.job
  turns = F64(turning_hour(job, departure, job.first_breach(departure, review.weather())))
  passage = F64(job.passage_hours)
  furthest = ((min(hour, turns) - F64(departure.hour)) / passage).clamp(0.0, 1.0)
  max(furthest - max(hour - turns, 0.0) / passage, 0.0)
}

// A boat whose technicians can't get down has to wait for them.
fn turning_hour(job: Job, departure: Departure, breach: Breach?) -> Int {
  as_planned = job.home_at(departure) - job.passage_hours
  match breach else return as_planned {
    :waves(stage, hour) | :wind(stage, hour) => {
      if stage == :transfer_down { last_hour } else { min(hour, as_planned) }
    }
    :home_too_late => job.limits.home_by - job.passage_hours
  }
}

pub fn is_in_trouble(review: Review, hour: F64) -> Bool {
  departure = review.departure() else return false
  job = review.morning.briefing.job
  match job.first_breach(departure, review.weather()) else return false {
    :waves(_, since) | :wind(_, since) => hour >= F64(since)
    :home_too_late => hour >= F64(job.limits.home_by - job.passage_hours)
  }
}

// The turbine starts again once the technicians have left it.
pub fn is_mended(review: Review, hour: F64) -> Bool {
  departure = review.departure() else return false
  job = review.morning.briefing.job
  review.came_off() and hour >= F64(job.home_at(departure) - job.passage_hours)
}
