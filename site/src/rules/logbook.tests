const sail = Answer { call: :sail, confidence: 80 }
const stay = Answer { call: :stay, confidence: 60 }
const delay = Answer { call: :delay, confidence: 50 }
const go = SecondAnswer { call: :go, confidence: 90 }
const stand_down = SecondAnswer { call: :stand_down, confidence: 10 }

test "mornings are answered once each, and in order" {
  var logbook = Logbook()
  expect not logbook.record(7, :with_buoy, 1, sail)
  expect logbook.record(7, :with_buoy, 0, sail)
  expect not logbook.record(7, :with_buoy, 0, stay)
  expect logbook.record(7, :with_buoy, 1, stay)
  expect logbook.answers(7) == [sail, stay]
}

test "there's no fifteenth morning" {
  var logbook = Logbook()
  for index in 0..14 { expect logbook.record(7, :with_buoy, index, sail) }
  expect not logbook.record(7, :with_buoy, 14, sail)
}

test "each queue keeps its own answers, and they read back from JSON" {
  var logbook = Logbook()
  expect logbook.record(7, :with_buoy, 0, sail) and logbook.record(3, :with_buoy, 0, stay)
  saved = json.decode<Logbook>(json.encode(logbook))
  expect saved.numbers() == [3, 7]
  expect [saved.answers(3), saved.answers(7), saved.answers(5)] == [[stay], [sail], []]
}

test "a delay holds up the next morning until its second call, and both calls are final" {
  var logbook = Logbook()
  expect not logbook.record_second(7, 0, go)
  expect logbook.record(7, :with_buoy, 0, sail) and not logbook.record_second(7, 0, go)
  expect logbook.record(7, :with_buoy, 1, delay)
  expect not logbook.record(7, :with_buoy, each(1, 2), sail)
  expect not logbook.record_second(7, each(0, 2), go)
  expect logbook.record_second(7, 1, go) and not logbook.record_second(7, 1, stand_down)
  expect logbook.record(7, :with_buoy, 2, stay)
  expect json.decode<Logbook>(json.encode(logbook)).answers(7)
    == [sail, Answer { ..delay, second: go }, stay]
}

test "before the buoy, a delay finishes its morning" {
  var logbook = Logbook()
  expect logbook.record(7, :before_buoy, 0, delay) and logbook.record(7, :before_buoy, 1, delay)
  expect Progress { rules: :before_buoy, answers: logbook.answers(7) }.finished() == 2
}
