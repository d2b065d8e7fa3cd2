// Makes up a briefing. It uses only plain arithmetic, so that a seed gives the same day in every
// browser.
import random { Rng }
import ./briefing { Briefing, run_count }
import ./patterns { Pattern, hump }
import ./trip { Departure, Job, Limits }
import ./weather { Weather, last_hour }

// Every briefing starts with these limits, which a disguise may then raise.
const transfer_waves = 125
const boat_waves = 175
const wind = 100

// A reading is kept this far from a limit, so that the eye can tell which side it's on.
const wave_clearance = 2
const wind_clearance = 2

// A day is scaled until the trip at `departure` works in about `workable` runs. With a short
// shift, the late trip can't be home in time.
pub data Recipe { pattern: Pattern, departure: Departure, workable: Int, is_short_shift: Bool }

// The pattern and the scale are kept, so that more runs of the same weather can be made.
pub data Day { pattern: Pattern, scale: F64, briefing: Briefing }

pub fn make_day(recipe: Recipe, edit rng: Rng) -> Day {
  job = make_job(recipe.is_short_shift, edit rng)
  sketches = List.filled_by(run_count, _ => sketch_run(recipe.pattern, job, draw_quirks(edit rng)))

  // A rougher day never has more workable runs, so the scales can be searched by halves.
  scales = List.filled_by(1000, step => 0.4 + F64(step) / 600.0)
  calm_enough = scales.partition_point(scale => {
    scaled_briefing(job, sketches, scale).workable_runs(recipe.departure) >= recipe.workable
  })

  scale = scales[max(calm_enough - 1, 0)]
  Day { pattern: recipe.pattern, scale, briefing: scaled_briefing(job, sketches, scale) }
}

pub fn Day.another_run(self, job: Job, quirks: Quirks) -> Weather {
  scaled_run(sketch_run(@pattern, job, quirks), @scale)
}

fn make_job(is_short_shift: Bool, edit rng: Rng) -> Job {
  var job = Job {
    passage_hours: 1 + rng.below(2),
    work_hours: 2 + rng.below(4),
    limits: Limits { transfer_waves, boat_waves, wind, home_by: last_hour },
  }

  spare_hours = if is_short_shift { -1 } else { rng.below(3) }
  job.limits.home_by = min(job.home_at(:late) + spare_hours, last_hour)
  job
}

// All that's random in a run: its timing, the bias of its waves and of its wind, and five bends in
// each of those lines.
pub type Quirks = List<F64> where it.size == 13

pub fn draw_quirks(edit rng: Rng) -> Quirks { List.filled_by(13, _ => bell(edit rng)) }

pub fn redraw_one(take quirks: Quirks, edit rng: Rng) -> Quirks {
  index = rng.below(quirks.size)
  quirks[index] = bell(edit rng)
  quirks
}

// A run before it's scaled and rounded, with an entry for each hour.
type Sketch = List<patterns.Conditions>

// A run differs from the others in its timing and its strength. Its wind mostly errs the way its
// waves do.
fn sketch_run(pattern: Pattern, job: Job, quirks: Quirks) -> Sketch {
  hours_early = 1.1 * quirks[0]
  wave_bias = quirks[1]
  wind_bias = 0.6 * wave_bias + 0.8 * quirks[2]
  wave_errors = errors(wave_bias, quirks[3..8])
  wind_errors = errors(wind_bias, quirks[8..])
  List.filled_by(last_hour + 1, hour => {
    middle = pattern.conditions_at(F64(hour) + hours_early, job)
    patterns.Conditions {
      waves: middle.waves * (1.0 + wave_errors[hour]),
      wind: middle.wind * (1.0 + 0.85 * wind_errors[hour]),
    }
  })
}

// A run's error at each hour, as a fraction. It wanders round its bias, and grows through the day.
fn errors(bias: F64, bends: [F64]) -> List<F64> {
  List.filled_by(last_hour + 1, hour => {
    var wander = 0.0
    for index, bend in bends { wander += bend * hump(F64(hour), F64(index) * 3.5, 3.5) }
    (bias + 0.35 * wander) * (0.13 + 0.005 * F64(hour))
  })
}

// Roughly a normal draw, but never further than 3 from zero.
fn bell(edit rng: Rng) -> F64 { 2.0 * (rng.float() + rng.float() + rng.float()) - 3.0 }

fn scaled_briefing(job: Job, sketches: [Sketch], scale: F64) -> Briefing {
  Briefing { job, runs: sketches.map(sketch => scaled_run(sketch, scale)) }
}

fn scaled_run(sketch: Sketch, scale: F64) -> Weather {
  Weather {
    waves: sketch.map(
      at => reading(at.waves * scale, [transfer_waves, boat_waves], wave_clearance)
    ),
    wind: sketch.map(at => reading(at.wind * scale, [wind], wind_clearance)),
  }
}

fn reading(exact: F64, limits: [Int], clearance: Int) -> Int {
  rounded = exact.to_int_clamped(10, 500)
  limit = limits.first_where(limit => (rounded - limit).abs() < clearance) else return rounded
  if rounded > limit { limit + clearance } else { limit - clearance }
}
