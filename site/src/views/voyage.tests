import ../rules/briefing { Briefing }
import ../rules/samples { calm, delayed, reviewed, sample_job, waves_at, wind_at }
import ../rules/scoring { Call }
import ../rules/weather { Weather }

fn day(call: Call, weather: Weather) -> Review {
  reviewed(Briefing { job: sample_job, runs: List.filled(20, weather) }, call, 0)
}

// Has a digit for each hour: 0 at the quay, 1 halfway and 2 at the turbine.
fn track(call: Call, weather: Weather) -> Text {
  List
    .filled_by(15, hour => (2.0 * distance_out(day(call, weather), F64(hour))).to_fixed(0))
    .join("")
}

test "the boat keeps to its timetable on a workable day" {
  expect track(:sail, calm()) == "012222222100000"
  expect track(:delay, calm()) == "000012222222100"
  expect track(:stay, calm()) == "000000000000000"
  expect [7.9, 8.0].map(hour => is_mended(day(:sail, calm()), hour)) == [false, true]
}

test "the boat turns back at a breach, unless that strands the technicians" {
  expect track(:sail, waves_at(1, 210)) == "010000000000000"
  expect track(:sail, wind_at(5, 130)) == "012222100000000"
  expect track(:sail, waves_at(8, 160)) == "012222222222222"
  spoiled = day(:sail, wind_at(5, 130))
  expect [4.9, 5.0].map(hour => is_in_trouble(spoiled, hour)) == [false, true]
  expect not is_mended(spoiled, 14.0)
}

test "a trip that can't be home in time turns back in trouble, with the job undone" {
  var job = sample_job
  job.limits.home_by = 12
  late = reviewed(Briefing { job, runs: List.filled(20, calm()) }, :delay, 0)
  expect [9.9, 10.0].map(hour => is_in_trouble(late, hour)) == [false, true]
  expect [10.0, 12.0].map(hour => distance_out(late, hour)) == [1.0, 0.0]
  expect not is_mended(late, 14.0)
}

test "after the buoy's report, the boat leaves only if she says go" {
  briefing = Briefing {
    job: sample_job,
    runs: List.filled(10, calm()) + List.filled(10, wind_at(6, 130)),
  }

  going = delayed(briefing, :go, 0)
  expect distance_out(going, 6.0) == 1.0 and is_mended(going, 14.0)
  standing_down = delayed(briefing, :stand_down, each(0, 10))
  expect distance_out(standing_down, 6.0) == 0.0
  expect not is_mended(standing_down, 14.0) and not is_in_trouble(standing_down, 14.0)
}

test "the weather runs straight between readings" {
  expect [2.0, 2.5, 3.0, 14.0].map(hour => reading_at(waves_at(3, 180).waves, hour))
    == [80.0, 130.0, 180.0, 80.0]
}
