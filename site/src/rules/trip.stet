// A trip to a turbine and back, and whether the weather lets the crew make it.
import ./weather { Hour, Weather }

pub table Departure | hour: Hour {
  early             | 0
  late              | 3
}

// A delay is three hours. The rule below reads these hours from the table too.
claim Departure.early.hour == 0 and Departure.late.hour == 3

// The limits are in the same units as the weather. A reading that equals its limit is allowed.
pub data Limits { transfer_waves: Int, boat_waves: Int, wind: Int, home_by: Hour }
  where transfer_waves <= boat_waves

pub type PassageHours = Int where 1 <= it <= 2
pub type WorkHours = Int where 1 <= it <= 5

// The passage is one way. Each of the two transfers takes another hour.
pub data Job { passage_hours: PassageHours, work_hours: WorkHours, limits: Limits }

pub table Stage | is_transfer: Bool | is_at_turbine: Bool {
  trip_out      | false             | false
  transfer_up   | true              | true
  work          | false             | true
  transfer_down | true              | true
  trip_home     | false             | false
}

pub data Leg { stage: Stage, from: Hour, to: Hour }

pub fn Job.legs(self, departure: Departure) -> [Leg; 5] {
  // The stages follow one another in order, from the departure until the crew is home.
  claim every index, leg in result {
    Int(leg.stage) == index
      and leg.from == (if index == 0 { departure.hour } else { result[index - 1].to })
      and leg.to - leg.from == [@passage_hours, 1, @work_hours, 1, @passage_hours][index]
  }

  arrives = departure.hour + @passage_hours
  finishes = arrives + 1 + @work_hours
  [
    Leg { stage: :trip_out, from: departure.hour, to: arrives },
    Leg { stage: :transfer_up, from: arrives, to: arrives + 1 },
    Leg { stage: :work, from: arrives + 1, to: finishes },
    Leg { stage: :transfer_down, from: finishes, to: finishes + 1 },
    Leg { stage: :trip_home, from: finishes + 1, to: @home_at(departure) },
  ]
}

pub fn Job.home_at(self, departure: Departure) -> Hour {
  departure.hour + 2 * @passage_hours + 2 + @work_hours
}

pub fn Job.is_home_in_time(self, departure: Departure) -> Bool {
  @home_at(departure) <= @limits.home_by
}

// The boat stands by during the work, so its own limit applies then too.
pub fn Limits.waves_during(self, stage: Stage) -> Int {
  if stage.is_transfer { @transfer_waves } else { @boat_waves }
}

// What stops a trip.
pub type Breach = waves(stage: Stage, hour: Hour) | wind(stage: Stage, hour: Hour) | home_too_late

// The brief's rule, written out apart from the code that applies it.
pub spec fn fits_within_limits(job: Job, departure: Departure, weather: Weather) -> Bool {
  limits = job.limits
  arrives = departure.hour + job.passage_hours
  starts_work = arrives + 1
  ends_work = starts_work + job.work_hours
  leaves = ends_work + 1
  is_home = leaves + job.passage_hours

  is_home <= limits.home_by
    and (every hour in departure.hour..=is_home { weather.waves[hour] <= limits.boat_waves })
    and (every hour in arrives..=starts_work { weather.waves[hour] <= limits.transfer_waves })
    and (every hour in ends_work..=leaves { weather.waves[hour] <= limits.transfer_waves })
    and (every hour in arrives..=leaves { weather.wind[hour] <= limits.wind })
}

pub fn Job.is_workable(self, departure: Departure, weather: Weather) -> Bool {
  claim result == fits_within_limits(self, departure, weather)

  // Nobody is left on a turbine by a sea that's too high to step down into.
  claim if result {
    weather.waves[@home_at(departure) - @passage_hours] <= @limits.transfer_waves
  }

  @first_breach(departure, weather) is none
}

// A trip that can't be home in time is ruled out before the weather is looked at.
pub fn Job.first_breach(self, departure: Departure, weather: Weather) -> Breach? {
  // The debrief never blames a reading that was within its limit, or outside the stage it names.
  claim match result {
    none => true
    some(:home_too_late) => @home_at(departure) > @limits.home_by
    some(:waves(stage, hour)) =>
      @is_during(departure, stage, hour) and weather.waves[hour] > @limits.waves_during(stage)
    some(:wind(stage, hour)) => @is_during(departure, stage, hour)
      and stage.is_at_turbine
      and weather.wind[hour] > @limits.wind
  }

  if not @is_home_in_time(departure) { return :home_too_late }
  for leg in @legs(departure) {
    if breach_during(leg, @limits, weather) is some(breach) { return breach }
  }

  none
}

spec fn Job.is_during(self, departure: Departure, stage: Stage, hour: Hour) -> Bool {
  any leg in @legs(departure) { leg.stage == stage and leg.from <= hour <= leg.to }
}

fn breach_during(leg: Leg, limits: Limits, weather: Weather) -> Breach? {
  for hour in leg.from..=leg.to {
    if weather.waves[hour] > limits.waves_during(leg.stage) { return :waves(leg.stage, hour) }
    if leg.stage.is_at_turbine and weather.wind[hour] > limits.wind {
      return :wind(leg.stage, hour)
    }
  }

  none
}
