// What the two charts take in, and where they're red. A call is graded on what's shown, so only a
// reading that's far above every limit may be left off a chart.
import ./briefing { Briefing }
import ./trip { Departure, Job, fits_within_limits }
import ./weather { Hour, Readings, Weather }

// A chart ends at most `headroom` above its highest limit, so that a wild run can't squeeze the
// rest.
pub table Quantity | title: Str    | grid_step: Int | headroom: Int {
  waves            | "Wave height" | 50             | 50
  wind             | "Wind speed"  | 40             | 40
}

pub fn Quantity.readings(self, weather: Weather) -> Readings {
  if self == :waves { weather.waves } else { weather.wind }
}

// A stretch of hours that has one limit, and is red above it.
pub data Zone { from: Hour, to: Hour, limit: Int }

pub fn Quantity.zones(self, job: Job, departure: Departure) -> List<Zone> {
  legs = job.legs(departure)
  if self == :waves {
    return legs.map(leg => Zone {
      from: leg.from,
      to: leg.to,
      limit: job.limits.waves_during(leg.stage),
    })
  }

  [_, up, _, down, _] = legs
  [Zone { from: up.from, to: down.to, limit: job.limits.wind }]
}

spec fn stays_out_of(zones: [Zone], readings: Readings) -> Bool {
  every zone in zones {
    every hour in zone.from..=zone.to { readings[hour] <= zone.limit }
  }
}

// The page says "A run fails in or above the red on either chart", and that's the whole truth for
// a trip that's home in time.
pub proof fn the_red_is_the_rule(job: Job, departure: Departure, run: Weather) {
  claim fits_within_limits(job, departure, run)
    == (job.is_home_in_time(departure)
      and stays_out_of(Quantity.waves.zones(job, departure), Quantity.waves.readings(run))
      and stays_out_of(Quantity.wind.zones(job, departure), Quantity.wind.readings(run)))
}

pub data Axis { low: Int, high: Int, step: Int }

pub fn Quantity.axis(self, briefing: Briefing) -> Axis {
  spec ceiling = match self {
    :waves => briefing.job.limits.boat_waves + 50
    :wind => briefing.job.limits.wind + 40
  }

  claim result.high <= ceiling
  claim every run in briefing.runs {
    every reading in @readings(run) {
      result.low < reading and (if reading < ceiling { reading < result.high })
    }
  }

  // Every limit is on the chart, with enough red above it to be seen and to hold its label.
  claim every departure: Departure {
    every zone in @zones(briefing.job, departure) {
      result.low < zone.limit and zone.limit + 20 <= result.high
    }
  }

  limits = briefing.job.limits
  (lowest, highest) = match self {
    :waves => (limits.transfer_waves, limits.boat_waves)
    :wind => (limits.wind, limits.wind)
  }

  values = briefing.runs.flat_map(run => @readings(run)) + [lowest, highest + @grid_step / 2]
  margin = @grid_step / 10
  Axis {
    low: (values.min() else panic("there are limits")) - margin,
    high: min((values.max() else panic("there are limits")) + margin, highest + @headroom),
    step: @grid_step,
  }
}
