import ./samples { calm, sample_job }

fn axes(weather: Weather) -> List<(Int, Int)> {
  briefing = Briefing { job: sample_job, runs: List.filled(20, weather) }
  Quantity.all.map(quantity => (quantity.axis(briefing).low, quantity.axis(briefing).high))
}

test "on a calm day, the axes reach up to the limits and no further than their labels need" {
  expect axes(calm()) == [(75, 230), (56, 144)]
}

test "in a storm, the axes reach down to the limits, and up no further than their ceilings" {
  expect axes(Weather { waves: List.filled(15, 300), wind: List.filled(15, 200) })
    == [(145, 250), (116, 160)]
}

test "a reading that's just below the ceiling is on the chart" {
  expect axes(Weather { waves: List.filled(15, 249), wind: List.filled(15, 159) })
    == [(145, 250), (116, 160)]
  expect axes(Weather { waves: List.filled(15, 240), wind: List.filled(15, 150) })
    == [(145, 245), (116, 154)]
}
