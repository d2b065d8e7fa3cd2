const sail = Answer { call: :sail, confidence: 80 }
const stay = Answer { call: :stay, confidence: 60 }

test "mornings are answered once each, and in order" {
  var logbook = Logbook()
  expect not logbook.record(7, 1, sail)
  expect logbook.record(7, 0, sail)
  expect not logbook.record(7, 0, stay)
  expect logbook.record(7, 1, stay)
  expect logbook.answers(7) == [sail, stay]
}

test "there's no fifteenth morning" {
  var logbook = Logbook()
  for index in 0..14 { expect logbook.record(7, index, sail) }
  expect not logbook.record(7, 14, sail)
}

test "each queue keeps its own answers, and they read back from JSON" {
  var logbook = Logbook()
  expect logbook.record(7, 0, sail) and logbook.record(3, 0, stay)
  saved = json.decode<Logbook>(json.encode(logbook))
  expect saved.numbers() == [3, 7]
  expect [saved.answers(3), saved.answers(7), saved.answers(5)] == [[stay], [sail], []]
}
