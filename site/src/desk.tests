import json
import test_tabs { BrowserTab, css, open_blank_tab, open_tab, role }
import ./rules/scoring { Call }
import ./rules/second_call { SecondCall }
import ./views/playing {
  call_again, delay, make_call, make_call_and_watch, play, save_old_answers, waited,
}

with test_tabs

const sailed_in_queue_1 = `{"queues":[[1,[{"call":"sail","confidence":80}]]]}`

test "an answer that this tab hadn't heard of stands, and is the one that's shown" {
  (tab, key) = (open_tab("/queues/1/mornings/1"), each("logbook", new_key))
  tab.store(:unsent, key, sailed_in_queue_1, is_heard: false)
  make_call(tab, :stay, 50)
  expect tab.stored(:unsent, key) == sailed_in_queue_1
  expect tab.texts(css(".is-chosen .label")) == ["Sail at 06:00 Yours Best"]
}

test "the charts show the trip of the answer that stands, and not of the one that came too late" {
  tab = open_tab("/queues/1/mornings/1")
  tab.store(:unsent, new_key, sailed_in_queue_1, is_heard: false)
  make_call(tab, :delay, 50)
  expect tab.texts(css(".leg-trip_out")) == ["Out 06:00 to 08:00"]
}

type Arrival = made_here | heard_from_another_tab | found_on_answering | found_on_reloading

test "however a morning comes to be answered, its charts show the trip that's graded" {
  set_time_limit(120s)
  (graded, considered) = (each(Call.sail, Call.delay), each(Call.sail, Call.delay, Call.stay))
  arrival = each(Arrival.all)
  elsewhere = json.fill(`{"queues":[[1,[{"call":?,"confidence":80}]]]}`, graded.name)
  tab = open_tab("/queues/1/mornings/1")
  tab.click(css(".call:nth-of-type({Int(considered) + 1}) input"))
  if arrival != :made_here {
    tab.store(:unsent, new_key, elsewhere, is_heard: arrival == :heard_from_another_tab)
  }

  match arrival {
    :made_here => make_call_and_watch(tab, graded, 80)
    :heard_from_another_tab => {}
    :found_on_answering => make_call_and_watch(tab, considered, 50)
    :found_on_reloading => tab.reload()
  }

  expect tab.texts(css(".leg-trip_out"))
    == [if graded == :sail { "Out 06:00 to 08:00" } else { "Out 09:00 to 11:00" }]
  if graded == :delay { call_again(tab, :go, 80) }
  if tab.is_visible("Skip to the evening") { tab.click("Skip to the evening") }
  expect tab.count(css("[data-outcome=works]"))
    == tab.count(css(".part:first-child .is-chosen .is-lit"))
}

test "an answer is added to the newest logbook, and not to the one that this tab last saw" {
  tab = open_tab("/queues/2/mornings/1")
  tab.store(:unsent, new_key, sailed_in_queue_1, is_heard: false)
  make_call(tab, :stay, 50)
  expect tab.stored(:unsent, new_key)
    == `{"queues":[[1,[{"call":"sail","confidence":80}]],[2,[{"call":"stay","confidence":50}]]]}`
}

test "answers that an earlier version saved still stand, and are carried over with the next one" {
  tab = open_blank_tab()
  tab.store(:local, "logbook", sailed_in_queue_1)
  tab.visit("/queues/1/mornings/1")
  expect tab.texts(css(".is-chosen .label")) == ["Sail at 06:00 Yours Best"]
  tab.click("Next morning")
  make_call(tab, :stay, 50)
  expect tab.stored(:unsent, "logbook")
    == `{"queues":[[1,[{"call":"sail","confidence":80},{"call":"stay","confidence":50}]]]}`
  expect tab.stored(:local, "logbook") == sailed_in_queue_1
  tab.reload()
  expect tab.is_visible("Morning 3, unanswered")
}

test "every choice on the form is saved as it was made, for the morning that was showing" {
  set_time_limit(120s)
  tab = open_tab("/queues/654321/mornings/1")
  var made = List<Text>()
  for tens in 0..=10 {
    call = Call.all[tens % 3]
    if call == :delay {
      second = SecondCall.all[tens % 2]
      play(tab, waited(10 * tens, second, 100 - 10 * tens))
      made.push(
        json.fill(
          `{"call":"delay","confidence":?,"second":{"call":?,"confidence":?}}`,
          10 * tens,
          second.name,
          100 - 10 * tens,
        )
      )
    } else {
      make_call(tab, call, 10 * tens)
      made.push(json.fill(`{"call":?,"confidence":?}`, call.name, 10 * tens))
    }

    expect tab.stored(:unsent, new_key) == `{"queues":[[654321,[` + made.join(",") + "]]]}"
    tab.click("Next morning")
  }
}

test "nothing is saved, and no weather is shown, until the button is pressed" {
  tab = open_tab("/queues/1/mornings/1")
  for target in ["Delay to 09:00", "70%", "Run 9", "Leaving 06:00", "Sail at 06:00", "80%"] {
    tab.click(target)
    expect tab.stored(:unsent, new_key) is none and tab.count(css(".actual, #buoy")) == 0
  }

  tab.click("Make the call")
  expect tab.stored(:unsent, new_key) == sailed_in_queue_1 and tab.count(css(".actual")) == 2
}

test "an answer in one queue doesn't unseal the same morning of another" {
  tab = open_tab("/queues/1/mornings/1")
  make_call(tab, :sail, 80)
  tab.visit("/queues/2/mornings/1")
  expect tab.count(css(".actual")) == 0 and tab.is_disabled("Make the call")
}

test "a long history is kept whole, and its latest ten queues are listed" {
  set_time_limit(120s)
  begun = List.filled_by(300, index => "[{index + 1}," + `[{"call":"sail","confidence":80}]]`)
  tab = open_tab("/queues/777777/mornings/1")
  tab.store(:unsent, new_key, `{"queues":[` + begun.join(",") + "]}")
  make_call(tab, :stay, 50)
  expect tab.stored(:unsent, new_key)
    == `{"queues":[` + begun.join(",") + `,[777777,[{"call":"stay","confidence":50}]]]}`
  tab.visit("/")
  expect tab.texts(css("#history .row-link"))
    == [777777, 300, 299, 298, 297, 296, 295, 294, 293, 292].map(number => "Queue {number}")
}

test "each new queue has a six-digit number of its own" {
  set_time_limit(120s)
  tab = open_tab("/")
  var addresses = Set<Text>()
  for _ in 0..8 {
    tab.click("Start a new queue")
    expect tab.address().size == "/queues/123456/mornings/1".size
    addresses.add(tab.address())
    tab.back()
  }

  expect addresses.size == 8
}

test "one queue that can't be read doesn't take the others with it" {
  tab = open_tab("/")
  tab.store(
    :unsent,
    each("logbook", new_key),
    `{"queues":[[1,[{"call":"sail","confidence":80}]],[2,[{"call":"sail","confidence":900}]]]}`,
  )
  tab.reload()
  expect tab.texts(css("#history .row-link")) == ["Queue 1"]
  expect tab.texts(role(:alert))
    == ["Some of your saved answers couldn't be read, so their queues start again."]
}

table Entry      | text: Str {
  one_answer     | `[NUMBER,[{"call":"sail","confidence":80}]]`
  two_answers    | `[NUMBER,[{"call":"stay","confidence":0},{"call":"delay","confidence":100}]]`
  too_sure       | `[NUMBER,[{"call":"sail","confidence":101}]]`
  unknown_call   | `[NUMBER,[{"call":"fly","confidence":80},{"call":"sail","confidence":80}]]`
  no_confidence  | `[NUMBER,[{"call":"sail"}]]`
  unknown_second | `[NUMBER,[{"call":"delay","confidence":0,"second":{"call":"fly","confidence":0}}]]`
  no_such_queue  | `[-NUMBER,[{"call":"sail","confidence":80}]]`
  not_a_queue    | `null`
}

type Place = earliest | before_buoy | with_buoy

fn store_in(tab: BrowserTab, place: Place, text: Str) {
  match place {
    :earliest => tab.store(:local, "logbook", text)
    :before_buoy => tab.store(:unsent, "logbook", text)
    :with_buoy => tab.store(:unsent, new_key, text)
  }
}

type Entries = List<Entry> where it.size <= 6

fn logbook_text(entries: [Text]) -> Text { `{"queues":[` + entries.join(",") + "]}" }

test "every queue that can be read is kept, and she's told if any can't" (
  entries: Entries,
  place: Place,
) {
  set_time_limit(300s)
  var stored = List<Text>(), readable = List<Text>()
  for index, entry in entries {
    text = entry.text.replace("NUMBER", "{index + 1}")
    stored.push(text)
    if entry is :one_answer | :two_answers { readable.push(text) }
  }

  tab = open_tab("/queues/77/mornings/1")
  store_in(tab, place, logbook_text(stored))
  expect tab.count(role(:alert)) == if readable == stored { 0 } else { 1 }
  make_call(tab, :stay, 50)
  (old_queues, new_queues) = if place == :with_buoy {
    (readable[..0], readable[..])
  } else {
    (readable[..], readable[..0])
  }

  expect (tab.stored(:unsent, "logbook") else tab.stored(:local, "logbook") else logbook_text([]))
    == logbook_text(old_queues)
  expect tab.stored(:unsent, new_key)
    == logbook_text(new_queues + [`[77,[{"call":"stay","confidence":50}]]`])
  tab.reload()
  expect tab.count(role(:alert)) == 0
}

test "she's told if none of the logbook can be read" {
  tab = open_tab("/")
  store_in(tab, each(Place.all), each("nonsense", sailed_in_queue_1[..20]))
  expect tab.count(role(:alert)) == 1
  tab.visit("/queues/2/mornings/1")
  make_call(tab, :stay, 50)
  tab.reload()
  expect tab.count(role(:alert)) == 0
}

test "an answer in an old queue is kept, though another old queue is damaged" {
  tab = open_tab("/queues/1/mornings/2")
  store_in(
    tab,
    each(Place.earliest, Place.before_buoy),
    sailed_in_queue_1.replace("]]]}", "]],null]}"),
  )
  make_call(tab, :stay, 50)
  tab.reload()
  expect tab.is_visible("Morning 3, unanswered") and tab.count(role(:alert)) == 0
}

test "of two tabs at the second call, the first to answer stands" {
  tab = open_tab("/queues/1/mornings/1")
  delay(tab, 50)
  went =
    `{"queues":[[1,[{"call":"delay","confidence":50,"second":{"call":"go","confidence":80}}]]]}`
  tab.store(:unsent, new_key, went, is_heard: false)
  call_again(tab, :stand_down, 20)
  expect tab.stored(:unsent, new_key) == went
  expect tab.texts(css(".verdict")) == ["Got away with it"]
}

test "both calls can be made when the browser won't save, and an old queue plays on too" {
  tab = open_tab("/queues/2/mornings/1")
  save_old_answers(tab, [(:sail, 80)])
  tab.set_storage_full(true)
  play(tab, waited(50, :go, 50))
  expect tab.is_visible("Next morning")
  tab.click("Sail or Stay Ashore")
  tab.click("Queue 1")
  for _ in 0..2 {
    make_call(tab, :delay, 50)
    tab.click("Next morning")
  }

  expect tab.is_visible("Morning 4, unanswered")
}

test "a queue with one old answer keeps the old rules, and the next queue has the buoy" {
  set_time_limit(120s)
  tab = open_tab("/")
  tab.store(each(:local, :unsent), "logbook", sailed_in_queue_1)
  tab.visit("/queues/1/mornings/2")
  make_call(tab, :delay, 50)
  tab.reload()
  expect tab.texts(css(".is-chosen .worth")) == ["−60"] and tab.count(css("form")) == 0
  tab.visit("/queues/2/mornings/1")
  play(tab, waited(50, :go, 70))
  expect tab.texts(css(".sum dd")) == ["−12", "−188", "−200"]
  tab.visit("/queues/1/mornings/3")
  make_call(tab, :delay, 50)
  expect tab.is_visible("Next morning")
}

test "a tab that still has the old page can add to an old queue, and can't regrade a new one" {
  tab = open_tab("/queues/2/mornings/1")
  save_old_answers(tab, [(:sail, 80)])
  play(tab, waited(50, :go, 70))
  stay = `{"call":"stay","confidence":50}`
  tab.store(:unsent, "logbook", logbook_text(["[1,[{stay},{stay}]]", "[2,[{stay},{stay}]]"]))
  tab.reload()
  expect tab.texts(css(".sum dd")) == ["−12", "−188", "−200"]
  tab.visit("/")
  cells = tab.texts(css("#history tbody td"))
  expect cells.size == 14
    and cells[..2] == ["Queue 2", "1 of 14"]
    and cells[7..9] == ["Queue 1", "2 of 14"]
}
