// The kinds of day that the trainer makes up. Each one tests a different part of the trip.
import ./trip { Job }

pub type Pattern = swell | building | easing | squall | morning_wind | evening_gale

// The middle of the forecast, before it's scaled, in the units of `Weather`.
pub data Conditions { waves: F64, wind: F64 }

// The change in the weather is timed by the job, so that it comes when it matters.
pub fn Pattern.conditions_at(self, hour: F64, job: Job) -> Conditions {
  arrives = F64(job.passage_hours)
  leaves = arrives + 2.0 + F64(job.work_hours)
  match self {
    :swell => {
      peak = hump(hour, (arrives + leaves) / 2.0, 9.0)
      Conditions { waves: 100.0 + 22.0 * peak, wind: 72.0 - 0.8 * hour }
    }
    :building => {
      risen = ramp(hour, leaves, 10.0)
      Conditions { waves: 75.0 + 85.0 * risen, wind: 58.0 + 42.0 * risen }
    }
    :easing => {
      fallen = ramp(hour, arrives + 1.0, 9.0)
      Conditions { waves: 165.0 - 80.0 * fallen, wind: 95.0 - 38.0 * fallen }
    }
    :squall => {
      middle = (arrives + leaves) / 2.0 + 1.0
      Conditions {
        waves: 72.0 + 28.0 * hump(hour, middle + 1.5, 5.5),
        wind: 58.0 + 42.0 * hump(hour, middle, 4.5),
      }
    }
    :morning_wind => {
      fallen = ramp(hour, arrives + 1.5, 8.0)
      Conditions { waves: 100.0 - 28.0 * fallen, wind: 122.0 - 56.0 * fallen }
    }
    :evening_gale => {
      risen = ramp(hour, leaves + arrives, 6.0)
      Conditions { waves: 78.0 + 125.0 * risen, wind: 60.0 + 55.0 * risen }
    }
  }
}

// Rises smoothly from 0 to 1, over `length` hours that are centred on `middle`.
fn ramp(hour: F64, middle: F64, length: F64) -> F64 {
  part = ((hour - middle) / length + 0.5).clamp(0.0, 1.0)
  part * part * (3.0 - 2.0 * part)
}

// Is 1 at `middle`, and falls smoothly to 0 at `reach` hours on either side.
pub fn hump(hour: F64, middle: F64, reach: F64) -> F64 {
  1.0 - ramp((hour - middle).abs(), reach / 2.0, reach)
}
