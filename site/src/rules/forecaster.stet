// Makes up a briefing. It uses only plain arithmetic, so that a seed gives the same day in every
// browser.
import random { Rng }
import ./briefing { Briefing, run_count }
import ./patterns { Pattern, hump }
import ./trip { Departure, Job, Limits }
import ./weather { Weather, last_hour }

// Every briefing starts with these limits, which a disguise may then raise.
const transfer_waves = 125
const boat_waves = 175
const wind = 100

// A reading is kept this far from a limit, so that the eye can tell which side it's on.
const wave_clearance = 2
const wind_clearance = 2

// A day is scaled until the trip at `departure` works in about `workable` runs. With a short
// shift, the late trip can't be home in time.
pub data Recipe { pattern: Pattern, departure: Departure, workable: Int, is_short_shift: Bool }

pub fn make_briefing(recipe: Recipe, edit rng: Rng) -> Briefing {
  job = make_job(recipe.is_short_shift, edit rng)
  sketches = List.filled_by(run_count, _ => sketch_run(recipe.pattern, job, edit rng))

  // A rougher day never has more workable runs, so the scales can be searched by halves.
  scales = List.filled_by(1000, step => 0.4 + F64(step) / 600.0)
  calm_enough = scales.partition_point(scale => {
    scaled_briefing(job, sketches, scale).workable_runs(recipe.departure) >= recipe.workable
  })

  scaled_briefing(job, sketches, scales[max(calm_enough - 1, 0)])
}

fn make_job(is_short_shift: Bool, edit rng: Rng) -> Job {
  var job = Job {
    passage_hours: 1 + rng.below(2),
    work_hours: 2 + rng.below(4),
    limits: Limits { transfer_waves, boat_waves, wind, home_by: last_hour },
  }

  spare_hours = if is_short_shift { -1 } else { rng.below(3) }
  job.limits.home_by = min(job.home_at(:late) + spare_hours, last_hour)
  job
}

// A run before it's scaled and rounded, with an entry for each hour.
type Sketch = List<patterns.Conditions>

// A run differs from the others in its timing and its strength. Its wind mostly errs the way its
// waves do.
fn sketch_run(pattern: Pattern, job: Job, edit rng: Rng) -> Sketch {
  hours_early = 1.1 * bell(edit rng)
  wave_bias = bell(edit rng)
  wind_bias = 0.6 * wave_bias + 0.8 * bell(edit rng)
  wave_errors = errors(wave_bias, edit rng)
  wind_errors = errors(wind_bias, edit rng)
  List.filled_by(last_hour + 1, hour => {
    middle = pattern.conditions_at(F64(hour) + hours_early, job)
    patterns.Conditions {
      waves: middle.waves * (1.0 + wave_errors[hour]),
      wind: middle.wind * (1.0 + 0.85 * wind_errors[hour]),
    }
  })
}

// A run's error at each hour, as a fraction. It wanders round its bias, and grows through the day.
fn errors(bias: F64, edit rng: Rng) -> List<F64> {
  bends = List.filled_by(5, _ => bell(edit rng))
  List.filled_by(last_hour + 1, hour => {
    var wander = 0.0
    for index, bend in bends { wander += bend * hump(F64(hour), F64(index) * 3.5, 3.5) }
    (bias + 0.35 * wander) * (0.13 + 0.005 * F64(hour))
  })
}

// Roughly a normal draw, but never further than 3 from zero.
fn bell(edit rng: Rng) -> F64 { 2.0 * (rng.float() + rng.float() + rng.float()) - 3.0 }

fn scaled_briefing(job: Job, sketches: [Sketch], scale: F64) -> Briefing {
  runs = sketches.map(sketch => Weather {
    waves: sketch.map(
      at => reading(at.waves * scale, [transfer_waves, boat_waves], wave_clearance)
    ),
    wind: sketch.map(at => reading(at.wind * scale, [wind], wind_clearance)),
  })

  Briefing { job, runs }
}

fn reading(exact: F64, limits: [Int], clearance: Int) -> Int {
  rounded = exact.to_int_clamped(10, 500)
  limit = limits.first_where(limit => (rounded - limit).abs() < clearance) else return rounded
  if rounded > limit { limit + clearance } else { limit - clearance }
}
