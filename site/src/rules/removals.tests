import ./logbook { Answer, Logbook }

fn begun_in_order(numbers: [QueueNumber]) -> Logbook {
  var logbook = Logbook()
  for number in numbers {
    expect logbook.record(number, :with_buoy, 0, Answer { call: :stay, confidence: 50 })
  }

  logbook
}

test "a removed queue leaves the list, whichever logbooks have it, and the rest keep their order" {
  logbooks = Logbooks {
    before_buoy: begun_in_order([5, 3, 8]),
    with_buoy: begun_in_order([9, 3, 1]),
  }

  var removals = Removals()
  expect listed(logbooks, removals) == [1, 3, 9, 8, 5]
  removals.add(3)
  removals.add(77)
  expect listed(logbooks, removals) == [1, 9, 8, 5]
  removals.add(8)
  removals.add(1)
  expect listed(logbooks, json.decode<Removals>(json.encode(removals))) == [9, 5]
}
