import test_tabs { css, open_blank_tab, open_tab, role }
import ../rules/logbook { Answer }
import ../rules/scoring { Call }
import ../rules/second_call { SecondCall }
import ../testing/playing { call_again, delay, go_to, make_call, make_call_and_watch, play }
import ../testing/saved {
  Book, called, like_queues, logbook_text, old_books, queues_text, sailed, save_answers,
  save_queues, save_text, saved_text, stayed, text_set_aside, todays_books, waited,
}
import ../testing/tables { latest, queue_rows }

with test_tabs

test "an answer that this tab hadn't heard of stands, and is the one that's shown" {
  (tab, book) = (open_tab("/queues/1/mornings/1"), each(todays_books))
  save_answers(tab, [sailed], book: book, is_heard: false)
  make_call(tab, :stay, 50)
  expect saved_text(tab, book) == logbook_text([(1, [sailed])])
  expect tab.texts(css(".is-chosen .label")) == ["Sail at 06:00 Yours Best"]
}

test "the charts show the trip of the answer that stands, and not of the one that came too late" {
  tab = open_tab("/queues/1/mornings/1")
  save_answers(tab, [sailed], is_heard: false)
  make_call(tab, :delay, 50)
  expect tab.texts(css(".leg-trip_out")) == ["Out 06:00 to 08:00"]
}

type Arrival = made_here | heard_from_another_tab | found_on_answering | found_on_reloading

test "however a morning comes to be answered, its charts show the trip that's graded" {
  set_time_limit(120s)
  (graded, considered) = (each(Call.sail, Call.delay), each(Call.sail, Call.delay, Call.stay))
  arrival = each(Arrival.all)
  tab = open_tab("/queues/1/mornings/1")
  tab.click(css(".call:nth-of-type({Int(considered) + 1}) input"))
  if arrival != :made_here {
    save_answers(tab, [called(graded, 80)], is_heard: arrival == :heard_from_another_tab)
  }

  match arrival {
    :made_here => make_call_and_watch(tab, graded, 80)
    :heard_from_another_tab => {}
    :found_on_answering => make_call_and_watch(tab, considered, 50)
    :found_on_reloading => tab.reload()
  }

  expect tab.texts(css(".leg-trip_out"))
    == [if graded == :sail { "Out 06:00 to 08:00" } else { "Out 09:00 to 11:00" }]
  if graded == :delay { call_again(tab, :go, 80) }
  if tab.is_visible("Skip to the evening") { tab.click("Skip to the evening") }
  expect tab.count(css("[data-outcome=works]"))
    == tab.count(css(".part:first-child .is-chosen .is-lit"))
}

test "an answer is added to the newest logbook, and not to the one that this tab last saw" {
  tab = open_tab("/queues/2/mornings/1")
  save_answers(tab, [sailed], is_heard: false)
  make_call(tab, :stay, 50)
  expect saved_text(tab, :with_buoy) == logbook_text([(1, [sailed]), (2, [stayed])])
}

test "answers that an earlier version saved still stand, and are carried over with the next one" {
  tab = open_blank_tab()
  save_answers(tab, [sailed], book: :first_version)
  tab.visit("/queues/1/mornings/1")
  expect tab.texts(css(".is-chosen .label")) == ["Sail at 06:00 Yours Best"]
  tab.click("Next morning")
  make_call(tab, :stay, 50)
  expect saved_text(tab, :before_buoy) == logbook_text([(1, [sailed, stayed])])
  expect saved_text(tab, :first_version) == logbook_text([(1, [sailed])])
  tab.reload()
  expect tab.is_visible("Morning 3, unanswered")
}

test "every choice on the form is saved as it was made, for the morning that was showing" {
  set_time_limit(120s)
  tab = open_tab("/queues/654321/mornings/1")
  var made = List<Answer>()
  for tens in 0..=10 {
    call = Call.all[tens % 3]
    answer = if call == :delay {
      waited(10 * tens, SecondCall.all[tens % 2], 100 - 10 * tens)
    } else {
      called(call, 10 * tens)
    }

    play(tab, answer)
    made.push(answer)
    expect saved_text(tab, :with_buoy) == logbook_text([(654_321, made)])
    tab.click("Next morning")
  }
}

test "nothing is saved, and no weather is shown, until the button is pressed" {
  tab = open_tab("/queues/1/mornings/1")
  for target in ["Delay to 09:00", "70%", "Run 9", "Leaving 06:00", "Sail at 06:00", "80%"] {
    tab.click(target)
    expect saved_text(tab, :with_buoy) is none and tab.count(css(".actual, #buoy")) == 0
  }

  tab.click("Make the call")
  expect saved_text(tab, :with_buoy) == logbook_text([(1, [sailed])])
    and tab.count(css(".actual")) == 2
}

test "an answer in one queue doesn't unseal the same morning of another" {
  tab = open_tab("/queues/1/mornings/1")
  make_call(tab, :sail, 80)
  tab.visit("/queues/2/mornings/1")
  expect tab.count(css(".actual")) == 0 and tab.is_disabled("Make the call")
}

test "a long history is kept whole, and its latest ten queues are listed" {
  set_time_limit(120s)
  begun = like_queues(300, [sailed])
  tab = open_tab("/queues/777777/mornings/1")
  save_queues(tab, begun)
  make_call(tab, :stay, 50)
  expect saved_text(tab, :with_buoy) == logbook_text(begun + [(777_777, [stayed])])
  tab.visit("/")
  expect latest(tab)
    == [777777, 300, 299, 298, 297, 296, 295, 294, 293, 292].map(number => "Queue {number}")
}

test "each new queue has a six-digit number of its own" {
  set_time_limit(120s)
  tab = open_tab("/")
  var addresses = Set<Text>()
  for _ in 0..8 {
    tab.click("Start a new queue")
    expect tab.address().size == "/queues/123456/mornings/1".size
    addresses.add(tab.address())
    tab.back()
  }

  expect addresses.size == 8
}

const damage_notice = "Some of your saved answers couldn't be read, so their queues start again."

test "one queue that can't be read doesn't take the others with it" {
  tab = open_tab("/")
  save_text(
    tab,
    each(todays_books),
    `{"queues":[[1,[{"call":"sail","confidence":80}]],[2,[{"call":"sail","confidence":900}]]]}`,
  )
  tab.reload()
  expect latest(tab) == ["Queue 1"]
  expect tab.texts(role(:alert)) == [damage_notice]
}

table Entry      | text: Str {
  one_answer     | `[NUMBER,[{"call":"sail","confidence":80}]]`
  two_answers    | `[NUMBER,[{"call":"stay","confidence":0},{"call":"delay","confidence":100}]]`
  too_sure       | `[NUMBER,[{"call":"sail","confidence":101}]]`
  unknown_call   | `[NUMBER,[{"call":"fly","confidence":80},{"call":"sail","confidence":80}]]`
  no_confidence  | `[NUMBER,[{"call":"sail"}]]`
  unknown_second | `[NUMBER,[{"call":"delay","confidence":0,"second":{"call":"fly","confidence":0}}]]`
  no_such_queue  | `[-NUMBER,[{"call":"sail","confidence":80}]]`
  not_a_queue    | `null`
}

type Entries = List<Entry> where it.size <= 6

test "every queue that can be read is kept, and she's told if any can't" (
  entries: Entries,
  book: Book,
) {
  set_time_limit(300s)
  var stored = List<Text>(), readable = List<Text>()
  for index, entry in entries {
    text = entry.text.replace("NUMBER", "{index + 1}")
    stored.push(text)
    if entry is :one_answer | :two_answers { readable.push(text) }
  }

  tab = open_tab("/queues/77/mornings/1")
  save_text(tab, book, queues_text(stored))
  expect tab.count(role(:alert)) == if readable == stored { 0 } else { 1 }
  make_call(tab, :stay, 50)
  (old_queues, new_queues) = if book == :with_buoy {
    (readable[..0], readable[..])
  } else {
    (readable[..], readable[..0])
  }

  expect (saved_text(tab, :before_buoy) else saved_text(tab, :first_version) else queues_text([]))
    == queues_text(old_queues)
  expect saved_text(tab, :with_buoy)
    == queues_text(new_queues + [`[77,[{"call":"stay","confidence":50}]]`])
  tab.reload()
  expect tab.count(role(:alert)) == 0
}

test "she's told if none of the logbook can be read" {
  tab = open_tab("/")
  save_text(tab, each(Book.all), each("nonsense", logbook_text([(1, [sailed])])[..20]))
  expect tab.count(role(:alert)) == 1
  tab.visit("/queues/2/mornings/1")
  make_call(tab, :stay, 50)
  tab.reload()
  expect tab.count(role(:alert)) == 0
}

test "if a logbook is cut short, all its queues start again, and the other logbook's are kept" {
  set_time_limit(120s)
  tab = open_tab("/")
  save_answers(tab, [sailed], queue: 3, book: :before_buoy)
  whole = logbook_text(like_queues(2, [sailed]))
  save_text(tab, :with_buoy, whole[..whole.size - 9])
  tab.visit("/")
  expect tab.texts(role(:alert)) == [damage_notice]
  [row] = queue_rows(tab) else panic("one queue is listed")
  expect row.queue == "Queue 3" and row.mornings == "1 of 14"
  expect row.judgment == "−80" and row.luck == "+180"
  go_to(tab, 1)
  make_call(tab, :stay, 50)
  tab.visit("/")
  expect latest(tab) == ["Queue 1", "Queue 3"] and tab.count(role(:alert)) == 0
}

test "a call in a new queue sets the old logbook's damaged text aside, whole" {
  tab = open_tab("/")
  damaged =
    queues_text([`[1,[{"call":"sail","confidence":80}]]`, `[2,[{"call":"sail","confidence":900}]]`])
  save_text(tab, :before_buoy, damaged)
  tab.visit("/queues/3/mornings/1")
  make_call(tab, :stay, 50)
  expect text_set_aside(tab, :before_buoy) == damaged
  expect saved_text(tab, :before_buoy) == logbook_text([(1, [sailed])])
}

test "an answer in an old queue is kept, though another old queue is damaged" {
  tab = open_tab("/queues/1/mornings/2")
  save_text(tab, each(old_books), logbook_text([(1, [sailed])]).replace("]]]}", "]],null]}"))
  make_call(tab, :stay, 50)
  tab.reload()
  expect tab.is_visible("Morning 3, unanswered") and tab.count(role(:alert)) == 0
}

test "of two tabs at the second call, the first to answer stands" {
  tab = open_tab("/queues/1/mornings/1")
  delay(tab, 50)
  went = waited(50, :go, 80)
  save_answers(tab, [went], is_heard: false)
  call_again(tab, :stand_down, 20)
  expect saved_text(tab, :with_buoy) == logbook_text([(1, [went])])
  expect tab.texts(css(".verdict")) == ["Got away with it"]
}

test "a queue with one old answer keeps the old rules, and the next queue has the buoy" {
  set_time_limit(120s)
  tab = open_tab("/")
  save_answers(tab, [sailed], book: each(old_books))
  tab.visit("/queues/1/mornings/2")
  make_call(tab, :delay, 50)
  tab.reload()
  expect tab.texts(css(".is-chosen .worth")) == ["−60"] and tab.count(css("form")) == 0
  tab.visit("/queues/2/mornings/1")
  play(tab, waited(50, :go, 70))
  expect tab.texts(css(".sum dd")) == ["−12", "−188", "−200"]
  tab.visit("/queues/1/mornings/3")
  make_call(tab, :delay, 50)
  expect tab.is_visible("Next morning")
}

test "a tab that still has the old page can add to an old queue, and can't regrade a new one" {
  tab = open_tab("/queues/2/mornings/1")
  save_answers(tab, [sailed], book: :before_buoy)
  play(tab, waited(50, :go, 70))
  save_queues(tab, like_queues(2, [stayed, stayed]), book: :before_buoy)
  tab.reload()
  expect tab.texts(css(".sum dd")) == ["−12", "−188", "−200"]
  tab.visit("/")
  expect queue_rows(tab).map(row => "{row.queue}: {row.mornings}")
    == ["Queue 2: 1 of 14", "Queue 1: 2 of 14"]
}
