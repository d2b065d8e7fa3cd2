import ./dealer { deal }
import ./samples { sample_job, waves_at }

fn numbers(briefing: Briefing, half: Half) -> List<Int> {
  half.runs(briefing).map(run => run + 1).sorted()
}

test "queue 1's morning 2 has a tie at the buoy, which goes to the lower number" {
  briefing = deal(1).morning(1).briefing
  expect numbers(briefing, :calmer) == [4, 5, 6, 9, 10, 11, 12, 14, 15, 16]
  expect [10, 17].map(run => height_at_buoy(briefing.runs[run])) == [188, 188]
  expect [half_of(briefing, 10), half_of(briefing, 17)] == [:calmer, :rougher]
  expect Half.all.map(half => half.workable_runs(briefing)) == [9, 1]
}

test "only the waves at the late departure's hour count" {
  hour = each(2, 3, 4)
  briefing = Briefing { job: sample_job, runs: List.filled_by(20, run => waves_at(hour, 99 - run)) }
  expect numbers(briefing, :calmer)[0] == if hour == 3 { 11 } else { 1 }
}

// With so few heights, most lists have a tie between the halves.
type Height = Int where 80 <= it <= 83

test "a run is in the calmer half if fewer than ten rank before it" (heights: [Height; 20]) {
  briefing = Briefing { job: sample_job, runs: heights.map(height => waves_at(3, height)) }
  for run, height in heights {
    ahead = heights.count(other => other < height) + heights[..run].count(other => other == height)
    half = if ahead < 10 { Half.calmer } else { Half.rougher }
    expect half_of(briefing, run) == half and half.runs(briefing).has(run)
  }
}
