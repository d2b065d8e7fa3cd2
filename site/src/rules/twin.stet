// Makes the briefing for a repeat: another job and new lines, with exactly the original's odds.
import random { Rng }
import ./briefing { Briefing }
import ./buoy { Half, HalfCount, height_at_buoy }
import ./forecaster { Day, draw_quirks, redraw_one }
import ./likeness { has_new_lines, has_same_support }
import ./peaks { peaks }
import ./trip { Departure, Job, Limits }
import ./weather { Readings, Weather, is_moved, last_hour }

// A run is drawn whole this many times. After that it's steered, for at most this many steps.
const plain_draws = 60
const steering_steps = 400

// At most this many runs are drawn again, to get a twin's halves right.
const balancing_steps = 200

// The late trip works in `calmer_workable` runs of the twin's calmer half.
pub fn make_twin(day: Day, calmer_workable: HalfCount, edit rng: Rng) -> Briefing {
  spec original = day.briefing
  claim has_same_support(result, original)
  claim Half.calmer.workable_runs(result) == calmer_workable
  claim result.job.work_hours != original.job.work_hours
  claim result.job.is_home_in_time(:late) == original.job.is_home_in_time(:late)

  // Whichever run is dealt as the actual weather, an answer scores what it would on the original.
  claim every index, run in result.runs {
    ends_alike(result.job, run, original.job, original.runs[index])
  }

  claim every run in result.runs { has_new_lines(run, original) }

  // An odd run may have no match with one job, so a search that fails starts again with any.
  loop {
    drawn = find_runs(day, other_job(day.briefing.job, edit rng), edit rng) else continue
    twin = balance_halves(day, drawn, calmer_workable, edit rng) else continue
    proof matching_runs_keep_the_support(twin, day.briefing)
    return twin
  }
}

spec fn ends_alike(job: Job, run: Weather, other_job: Job, other_run: Weather) -> Bool {
  job.is_workable(:early, run) == other_job.is_workable(:early, other_run)
    and job.is_workable(:late, run) == other_job.is_workable(:late, other_run)
}

spec fn has_matching_runs(twin: Briefing, original: Briefing) -> Bool {
  every index, run in twin.runs {
    ends_alike(twin.job, run, original.job, original.runs[index]) and has_new_lines(run, original)
  }
}

proof fn matching_runs_keep_the_support(twin: Briefing, original: Briefing) {
  claim if has_matching_runs(twin, original) { has_same_support(twin, original) }
}

// The length is one that any morning could have, and the home-by time moves with it.
fn other_job(job: Job, edit rng: Rng) -> Job {
  claim result.work_hours != job.work_hours
  claim result.is_home_in_time(:late) == job.is_home_in_time(:late)

  lengths = [2, 3, 4, 5].filter(hours => hours != job.work_hours)
  work_hours = lengths[rng.below(lengths.size)]
  home_by = min(job.limits.home_by + work_hours - job.work_hours, last_hour)
  Job { ..job, work_hours, limits: Limits { ..job.limits, home_by } }
}

fn find_runs(day: Day, job: Job, edit rng: Rng) -> Briefing? {
  claim if result is some(twin) { twin.job == job and has_matching_runs(twin, day.briefing) }

  var runs = List<Weather>()
  for model in day.briefing.runs { runs.push(try find_run(day, job, model, edit rng)) }

  Briefing { job, runs }
}

// Draws again one of the runs that a half has too many of, and keeps the new one if it's nearer the
// other half, or in it.
fn balance_halves(
  day: Day,
  take twin: Briefing,
  calmer_workable: HalfCount,
  edit rng: Rng,
) -> Briefing? {
  proved require has_matching_runs(twin, day.briefing)
  spec job = old twin.job
  claim if result is some(balanced) {
    balanced.job == job
      and has_matching_runs(balanced, day.briefing)
      and Half.calmer.workable_runs(balanced) == calmer_workable
  }

  for _ in 0..balancing_steps {
    // A run is only ever replaced by one that ends the same way.
    invariant twin.job == job and has_matching_runs(twin, day.briefing)

    surplus = Half.calmer.workable_runs(twin) - calmer_workable
    if surplus == 0 { return twin }

    half = Half.all[rng.below(2)]
    has_too_many_workable = (half == :calmer) == (surplus > 0)
    spare = half.runs(twin)
      .filter(run => twin.job.is_workable(:late, twin.runs[run]) == has_too_many_workable)
    index = spare[rng.below(spare.size)]
    run = find_run(day, twin.job, day.briefing.runs[index], edit rng) else continue
    is_rougher = height_at_buoy(run) > height_at_buoy(twin.runs[index])
    if is_rougher == (half == :calmer) { twin.runs[index] = run }
  }

  none
}

// Finds a new run in which the same trips work as in `model`. Plain draws nearly always do, but a
// few endings come less than once in a million, such as only the early trip working on an easing
// day. For those, the nearest miss so far has its quirks redrawn one at a time. No reading is ever
// touched, so every line is one that the forecaster could have drawn for any morning.
fn find_run(day: Day, job: Job, model: Weather, edit rng: Rng) -> Weather? {
  claim if result is some(run) {
    ends_alike(job, run, day.briefing.job, model) and has_new_lines(run, day.briefing)
  }

  early_works = day.briefing.job.is_workable(:early, model)
  late_works = day.briefing.job.is_workable(:late, model)
  var nearest = draw_quirks(edit rng), least_miss = Int.max_value()
  for step in 0..plain_draws + steering_steps {
    quirks = if step < plain_draws { draw_quirks(edit rng) } else { redraw_one(nearest, edit rng) }
    run = day.another_run(job, quirks)
    miss = miss_by(job, :early, run, early_works) + miss_by(job, :late, run, late_works)
    if miss == 0
        and not day.briefing.runs.any(
          seen => looks_like(run.waves, seen.waves) or looks_like(run.wind, seen.wind)
        ) {
      return run
    }

    if miss <= least_miss {
      nearest = quirks
      least_miss = miss
    }
  }

  none
}

// How far the run's readings are from letting the trip work, or from stopping it.
fn miss_by(job: Job, departure: Departure, run: Weather, should_work: Bool) -> Int {
  claim result >= 0 and (result == 0) == (job.is_workable(departure, run) == should_work)

  if not job.is_home_in_time(departure) {
    return if should_work { 1 } else { 0 }
  }

  (worst, limits) = (peaks(job, departure, run), job.limits)
  waves_over =
    max(worst.transfer_waves - limits.transfer_waves, worst.boat_waves - limits.boat_waves)
  over = max(waves_over, worst.wind - limits.wind)
  max(if should_work { over } else { 1 - over }, 0)
}

// Two smooth lines can have the same shape by chance, give or take their rounding.
fn looks_like(line: Readings, other: Readings) -> Bool {
  claim if is_moved(line, other) { result }

  for hour in 1..=last_hour {
    if (line[hour] - line[0] - (other[hour] - other[0])).abs() > 1 { return false }
  }

  true
}
