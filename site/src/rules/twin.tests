import ./forecaster { Recipe, make_day }
import ./patterns { Pattern }

type Target = Int where 4 <= it <= 20

fn twins(seed: Int, pattern: Pattern, workable: Int, is_short_shift: Bool) -> (Briefing, Briefing) {
  var rng = random.new(seed)
  day = make_day(Recipe { pattern, departure: :early, workable, is_short_shift }, edit rng)
  (day.briefing, make_twin(day, Half.calmer.workable_runs(day.briefing), edit rng))
}

test "a twin has another job, and the same trips work in each run" (
  seed: Int,
  pattern: Pattern,
  workable: Target,
  is_short_shift: Bool,
) {
  set_time_limit(120s)
  (original, twin) = twins(seed, pattern, workable, is_short_shift)
  longer = twin.job.work_hours - original.job.work_hours
  expect longer != 0 and 2 <= twin.job.work_hours <= 5
  expect twin.job.limits.home_by == min(original.job.limits.home_by + longer, 14)
  for departure in Departure.all {
    expect twin.runs.map(run => twin.job.is_workable(departure, run))
      == original.runs.map(run => original.job.is_workable(departure, run))
  }

  for half in Half.all {
    expect half.workable_runs(twin) == half.workable_runs(original)
  }

  for run in twin.runs {
    expect run.waves.all(height => (height - 125).abs() >= 2 and (height - 175).abs() >= 2)
    expect run.wind.all(speed => (speed - 100).abs() >= 2)
  }
}

fn kinks(line: Readings) -> Int {
  List.filled_by(13, hour => (line[hour] - 2 * line[hour + 1] + line[hour + 2]).abs()).sum()
}

// Where a run starts and ends, how much it bends, and how far the early trip is from its limits.
fn looks(job: Job, run: Weather) -> [Int; 8] {
  worst = peaks(job, :early, run)
  [
    run.waves[0], run.waves[14], kinks(run.waves), (worst.transfer_waves - 125).abs(),
    run.wind[0], run.wind[14], kinks(run.wind), (worst.wind - 100).abs(),
  ]
}

test "over many days, the twins' lines look like the originals', to within a tenth" {
  set_time_limit(120s)
  for pattern in Pattern.all {
    var of_originals = [0; 8], of_twins = [0; 8]
    for seed in 0..170 {
      (original, twin) = twins(seed, pattern, 4 + seed % 17, false)
      for run in original.runs {
        for index, figure in looks(original.job, run) { of_originals[index] += figure }
      }

      for run in twin.runs {
        for index, figure in looks(twin.job, run) { of_twins[index] += figure }
      }
    }

    for index, total in of_originals { expect 10 * (of_twins[index] - total).abs() <= total }
  }
}

// How far apart the halves are at the buoy, in all.
fn spread_at_buoy(briefing: Briefing) -> Int {
  Half.rougher.weathers(briefing).sum(height_at_buoy)
    - Half.calmer.weathers(briefing).sum(height_at_buoy)
}

test "balancing the halves neither pushes them apart nor squeezes them, by more than a tenth" {
  set_time_limit(120s)
  pattern = each(Pattern.all)
  days = List.filled_by(85, seed => twins(seed, pattern, 4 + seed % 17, false))
  of_originals = days.sum(day => spread_at_buoy(day.0))
  expect 10 * (days.sum(day => spread_at_buoy(day.1)) - of_originals).abs() <= of_originals
}

test "a line that's moved, and rounded another way, isn't taken for a new one" {
  line = List.filled_by(15, hour => 80 + 3 * hour)
  expect looks_like(List.filled_by(15, hour => line[hour] + 25 + hour % 2), line)
  expect not looks_like(List.filled_by(15, hour => 80 + 4 * hour), line)
}
