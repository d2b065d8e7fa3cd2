import ./samples { forecast }

test "a disguise changes the numbers and the order of the runs, but not the odds" {
  original = forecast(both: 9, only_early: 2, only_late: 5)
  disguised = Disguise { extra_waves: 25, extra_wind: 20, first_run: 9 }.apply(original)

  expect disguised.job.limits
    == Limits { transfer_waves: 175, boat_waves: 225, wind: 140, home_by: 13 }
  expect disguised.runs.map(run => run.waves[11])[..3] == [185, 185, 105]
  expect Departure.all.map(departure => disguised.workable_runs(departure)) == [11, 14]
}
