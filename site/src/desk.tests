import json
import test_tabs { css, open_blank_tab, open_tab, role }
import ./rules/scoring { Call }
import ./views/playing { make_call }

with test_tabs

const sailed_in_queue_1 = `{"queues":[[1,[{"call":"sail","confidence":80}]]]}`

test "an answer that this tab hadn't heard of stands, and is the one that's shown" {
  tab = open_tab("/queues/1/mornings/1")
  tab.store(:unsent, "logbook", sailed_in_queue_1, is_heard: false)
  make_call(tab, :stay, 50)
  expect tab.stored(:unsent, "logbook") == sailed_in_queue_1
  expect tab.texts(css(".is-chosen .label")) == ["Sail at 06:00 Yours Best"]
}

test "the charts show the trip of the answer that stands, and not of the one that came too late" {
  tab = open_tab("/queues/1/mornings/1")
  tab.store(:unsent, "logbook", sailed_in_queue_1, is_heard: false)
  make_call(tab, :delay, 50)
  expect tab.texts(css(".leg-trip_out")) == ["Out 06:00 to 08:00"]
}

type Arrival = made_here | heard_from_another_tab | found_on_answering | found_on_reloading

test "however a morning comes to be answered, its charts show the trip that's graded" {
  set_time_limit(120s)
  (graded, considered) = (each(Call.sail, Call.delay), each(Call.sail, Call.delay, Call.stay))
  arrival = each(Arrival.all)
  elsewhere = json.fill(`{"queues":[[1,[{"call":?,"confidence":80}]]]}`, graded.name)
  tab = open_tab("/queues/1/mornings/1")
  tab.click(css(".call:nth-of-type({Int(considered) + 1}) input"))
  if arrival != :made_here {
    tab.store(:unsent, "logbook", elsewhere, is_heard: arrival == :heard_from_another_tab)
  }

  match arrival {
    :made_here => make_call(tab, graded, 80)
    :heard_from_another_tab => {}
    :found_on_answering => make_call(tab, considered, 50)
    :found_on_reloading => tab.reload()
  }

  expect tab.texts(css(".leg-trip_out"))
    == [if graded == :sail { "Out 06:00 to 08:00" } else { "Out 09:00 to 11:00" }]
  expect tab.count(css("[data-outcome=works]")) == tab.count(css(".is-chosen .is-lit"))
}

test "an answer is added to the newest logbook, and not to the one that this tab last saw" {
  tab = open_tab("/queues/2/mornings/1")
  tab.store(:unsent, "logbook", sailed_in_queue_1, is_heard: false)
  make_call(tab, :stay, 50)
  expect tab.stored(:unsent, "logbook")
    == `{"queues":[[1,[{"call":"sail","confidence":80}]],[2,[{"call":"stay","confidence":50}]]]}`
}

test "answers that an earlier version saved still stand, and are carried over with the next one" {
  tab = open_blank_tab()
  tab.store(:local, "logbook", sailed_in_queue_1)
  tab.visit("/queues/1/mornings/1")
  expect tab.texts(css(".is-chosen .label")) == ["Sail at 06:00 Yours Best"]
  tab.click("Next morning")
  make_call(tab, :stay, 50)
  expect tab.stored(:unsent, "logbook")
    == `{"queues":[[1,[{"call":"sail","confidence":80},{"call":"stay","confidence":50}]]]}`
  expect tab.stored(:local, "logbook") == sailed_in_queue_1
  tab.reload()
  expect tab.is_visible("Morning 3, unanswered")
}

test "every choice on the form is saved as it was made, for the morning that was showing" {
  set_time_limit(120s)
  tab = open_tab("/queues/654321/mornings/1")
  var made = List<Text>()
  for tens in 0..=10 {
    call = Call.all[tens % 3]
    make_call(tab, call, 10 * tens)
    made.push(json.fill(`{"call":?,"confidence":?}`, call.name, 10 * tens))
    expect tab.stored(:unsent, "logbook") == `{"queues":[[654321,[` + made.join(",") + "]]]}"
    tab.click("Next morning")
  }
}

test "nothing is saved, and no weather is shown, until the button is pressed" {
  tab = open_tab("/queues/1/mornings/1")
  for target in ["Delay to 09:00", "70%", "Run 9", "Leaving 06:00", "Sail at 06:00", "80%"] {
    tab.click(target)
    expect tab.stored(:unsent, "logbook") is none and tab.count(css(".actual")) == 0
  }

  tab.click("Make the call")
  expect tab.stored(:unsent, "logbook") == sailed_in_queue_1 and tab.count(css(".actual")) == 2
}

test "an answer in one queue doesn't unseal the same morning of another" {
  tab = open_tab("/queues/1/mornings/1")
  make_call(tab, :sail, 80)
  tab.visit("/queues/2/mornings/1")
  expect tab.count(css(".actual")) == 0 and tab.is_disabled("Make the call")
}

test "a long history is kept whole, and its latest ten queues are listed" {
  set_time_limit(120s)
  begun = List.filled_by(300, index => "[{index + 1}," + `[{"call":"sail","confidence":80}]]`)
  tab = open_tab("/queues/777777/mornings/1")
  tab.store(:unsent, "logbook", `{"queues":[` + begun.join(",") + "]}")
  make_call(tab, :stay, 50)
  expect tab.stored(:unsent, "logbook")
    == `{"queues":[` + begun.join(",") + `,[777777,[{"call":"stay","confidence":50}]]]}`
  tab.visit("/")
  expect tab.texts(css("#history .row-link"))
    == [777777, 300, 299, 298, 297, 296, 295, 294, 293, 292].map(number => "Queue {number}")
}

test "each new queue has a six-digit number of its own" {
  set_time_limit(120s)
  tab = open_tab("/")
  var addresses = Set<Text>()
  for _ in 0..8 {
    tab.click("Start a new queue")
    expect tab.address().size == "/queues/123456/mornings/1".size
    addresses.add(tab.address())
    tab.back()
  }

  expect addresses.size == 8
}

test "one queue that can't be read doesn't take the others with it" {
  tab = open_tab("/")
  tab.store(
    :unsent,
    "logbook",
    `{"queues":[[1,[{"call":"sail","confidence":80}]],[2,[{"call":"sail","confidence":900}]]]}`,
  )
  tab.reload()
  expect tab.texts(css("#history .row-link")) == ["Queue 1"]
  expect tab.texts(role(:alert))
    == ["Some of your saved answers couldn't be read, so their queues start again."]
}

table Entry     | text: Str {
  one_answer    | `[NUMBER,[{"call":"sail","confidence":80}]]`
  two_answers   | `[NUMBER,[{"call":"stay","confidence":0},{"call":"delay","confidence":100}]]`
  too_sure      | `[NUMBER,[{"call":"sail","confidence":101}]]`
  unknown_call  | `[NUMBER,[{"call":"fly","confidence":80},{"call":"sail","confidence":80}]]`
  no_confidence | `[NUMBER,[{"call":"sail"}]]`
  no_such_queue | `[-NUMBER,[{"call":"sail","confidence":80}]]`
  not_a_queue   | `null`
}

type Entries = List<Entry> where it.size <= 6

fn logbook_text(entries: [Text]) -> Text { `{"queues":[` + entries.join(",") + "]}" }

test "every queue that can be read is kept, and she's told if any can't" (
  entries: Entries,
  is_from_an_earlier_version: Bool,
) {
  set_time_limit(300s)
  var stored = List<Text>(), readable = List<Text>()
  for index, entry in entries {
    text = entry.text.replace("NUMBER", "{index + 1}")
    stored.push(text)
    if entry is :one_answer | :two_answers { readable.push(text) }
  }

  tab = open_tab("/queues/77/mornings/1")
  tab.store(
    if is_from_an_earlier_version { :local } else { :unsent },
    "logbook",
    logbook_text(stored),
  )
  expect tab.count(role(:alert)) == if readable == stored { 0 } else { 1 }
  make_call(tab, :stay, 50)
  expect tab.stored(:unsent, "logbook")
    == logbook_text(readable + [`[77,[{"call":"stay","confidence":50}]]`])
  tab.reload()
  expect tab.count(role(:alert)) == 0
}

test "she's told if none of the logbook can be read" {
  tab = open_tab("/")
  tab.store(each(:local, :unsent), "logbook", each("nonsense", sailed_in_queue_1[..20]))
  expect tab.count(role(:alert)) == 1
}
