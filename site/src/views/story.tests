import ../rules/briefing { Briefing }
import ../rules/samples { calm, delayed, reviewed, sample_job, waves_at, wind_at }
import ../rules/scoring { Call }
import ../rules/weather { Weather }

// The sample morning's clock starts at 06:00.
fn told(call: Call, weather: Weather, home_by: Int = 13) -> Text {
  var job = sample_job
  job.limits.home_by = home_by
  what_happened(reviewed(Briefing { job, runs: List.filled(20, weather) }, call, 0))
}

test "a failed trip names the reading and the limit that it broke" {
  expect told(:sail, wind_at(6, 134))
    == "At 12:00 the wind was 13.4 m/s, over the limit of 12 m/s. The job was abandoned."
  expect told(:sail, waves_at(10, 205))
    == "At 16:00 the waves were 2.05 m, over the limit of 2.00 m. The trip home was dangerously rough."
}

test "a failed trip says so if the other one would have worked" {
  expect told(:sail, waves_at(8, 162))
    == "At 14:00 the waves were 1.62 m, over the limit of 1.50 m. The technicians were stuck on the turbine. The 09:00 trip would have worked."
  expect told(:delay, calm(), home_by: 12)
    == "This trip would end at 19:00, and the crew had to be home by 18:00. The 06:00 trip would have worked."
}

test "a day ashore says what was missed" {
  expect told(:stay, calm()) == "Either trip would have worked."
  expect told(:stay, waves_at(2, 160)) == "The 09:00 trip would have worked."
  expect told(:stay, wind_at(6, 134)) == "Neither trip would have worked, so nothing was lost."
}

test "standing down says whether the late trip would have worked, and what was missed" {
  days = [calm(), waves_at(2, 160), waves_at(11, 160), wind_at(6, 134)]
  briefing = Briefing { job: sample_job, runs: List.filled_by(20, run => days[run % 4]) }
  expect [0, 1, 2, 3].map(run => what_happened(delayed(briefing, :stand_down, run))) == [
    "Either trip would have worked.",
    "The 09:00 trip would have worked.",
    "The 09:00 trip would have failed. The 06:00 trip would have worked.",
    "Neither trip would have worked.",
  ]
}
