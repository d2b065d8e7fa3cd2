// What happens when the browser has no room for a call or a removal.
import json
import test_tabs { BrowserTab, css, open_tab, role }
import ../rules/logbook { Answer, Logbook, SecondAnswer }
import ../rules/removals { Removals }
import ../testing/playing {
  call_again, delay, go_to, make_call, make_call_and_watch, open_two_queues, play, remove,
}
import ../testing/saved {
  Book, called, old_books, sailed, save_answers, saved_removals, saved_text, stayed, waited,
}
import ../testing/tables { QueueRow, latest, log_rows, queue_rows }

with test_tabs

const warning = "Your changes couldn't be saved on this device."

// Says whether she's being warned, and dismisses that.
fn is_warned(tab: BrowserTab) -> Bool {
  if tab.count(role(:alert)) == 0 { return false }
  expect tab.count(role(:alert)) == 1 and tab.has_text(role(:alert), warning)
  tab.click("Dismiss")
  expect tab.count(role(:alert)) == 0
  true
}

fn stay(tab: BrowserTab) { make_call(tab, :stay, 50) }

fn stay_on_the_next(tab: BrowserTab) {
  tab.click("Next morning")
  stay(tab)
}

// She has stayed on morning 1 of queue 1, and there's no room for any more.
fn open_full_tab() -> BrowserTab {
  tab = open_tab("/queues/1/mornings/1")
  stay(tab)
  tab.set_storage_full(true)
  tab
}

// She has stayed on morning 1 of each.
fn open_home_with_queues(count: Int) -> BrowserTab {
  tab = open_tab("/")
  for queue in 1..=count {
    go_to(tab, queue)
    stay(tab)
  }

  tab.visit("/")
  tab
}

test "a queue can be played when the browser won't save" {
  tab = open_tab("/queues/1/mornings/1")
  tab.set_storage_full(true)
  make_call(tab, :stay, 50)
  tab.click("Next morning")
  make_call(tab, :stay, 50)
  tab.click("Report")
  expect tab.is_visible("Queue 1 · 2 of 14 mornings")
}

test "both calls can be made when the browser won't save, and an old queue plays on too" {
  tab = open_tab("/queues/2/mornings/1")
  save_answers(tab, [sailed], book: :before_buoy)
  tab.set_storage_full(true)
  play(tab, waited(50, :go, 50))
  expect tab.is_visible("Next morning")
  tab.click("Sail or Stay Ashore")
  tab.click("Queue 1")
  for _ in 0..2 {
    make_call(tab, :delay, 50)
    tab.click("Next morning")
  }

  expect tab.is_visible("Morning 4, unanswered")
}

test "she's warned if a removal can't be saved, as she is for a call" {
  set_time_limit(120s)
  tab = open_two_queues()
  tab.set_storage_full(true)
  expect tab.count(role(:alert)) == 0
  remove(tab, 2)
  expect tab.has_text(role(:alert), warning) and latest(tab) == ["Queue 1"]
  tab.reload()
  expect tab.count(role(:alert)) == 0 and latest(tab) == ["Queue 2", "Queue 1"]
  tab.click("Queue 2")
  make_call(tab, :stay, 50)
  expect tab.has_text(role(:alert), warning)
}

test "she's warned of each removal that can't be saved, though she dismissed the last warning" {
  set_time_limit(120s)
  tab = open_home_with_queues(3)
  tab.set_storage_full(true)
  for queue in [3, 2] {
    remove(tab, queue)
    expect is_warned(tab)
  }

  tab.reload()
  expect latest(tab) == ["Queue 3", "Queue 2", "Queue 1"]
}

test "she's warned of each first and second call that can't be saved, until there's room" {
  set_time_limit(120s)
  tab = open_full_tab()
  tab.click("Next morning")
  delay(tab, 50)
  expect is_warned(tab)
  call_again(tab, :stand_down, 50)
  expect is_warned(tab)
  stay_on_the_next(tab)
  expect is_warned(tab)
  tab.set_storage_full(false)
  stay_on_the_next(tab)
  expect not is_warned(tab)
  tab.visit("/queues/1/report")
  expect tab.is_visible("Queue 1 · 4 of 14 mornings")
}

test "one warning stays up on every screen, and goes by itself once all is saved" {
  set_time_limit(120s)
  tab = open_full_tab()
  stay_on_the_next(tab)
  stay_on_the_next(tab)
  for link in ["Report", "Sail or Stay Ashore", "Queue 1"] {
    tab.click(link)
    expect tab.count(role(:alert)) == 1 and tab.has_text(role(:alert), warning)
  }

  tab.set_storage_full(false)
  stay(tab)
  expect not is_warned(tab)
}

// With only three queues, the steps often meet. Queue 1 has the old rules.
type FewQueues = Int where 1 <= it <= 3
type Deed = call(FewQueues, waits: Bool) | remove(FewQueues)
data Turn { deed: Deed, is_full: Bool, dismisses: Bool }
type Turns = List<Turn> where it.size <= 8

test "whatever she does, a warning shows exactly when that couldn't be saved" (turns: Turns) {
  set_time_limit(300s)
  tab = open_tab("/")
  save_answers(tab, [stayed], book: :before_buoy)
  for turn in turns {
    tab.set_storage_full(turn.is_full)
    match turn.deed {
      :call(queue, waits) => {
        go_to(tab, queue)
        make_call_and_watch(tab, if waits { :delay } else { :sail }, 50)
      }
      :remove(queue) => {
        tab.click("Sail or Stay Ashore")
        if not tab.is_visible("Queue {queue}") { continue }
        remove(tab, queue)
      }
    }

    expect tab.count(role(:alert)) == if turn.is_full { 1 } else { 0 }
    if turn.dismisses { expect is_warned(tab) == turn.is_full }
  }
}

test "one of Stet's own notices doesn't cover the warning" {
  set_time_limit(120s)
  tab = open_full_tab()
  stay_on_the_next(tab)
  tab.click("Sail or Stay Ashore")
  tab.click("Remove queue 1")
  tab.back()
  expect tab.has_text(css("#notices"), "This page changed")
  expect not tab.bounding_box(css("#notices")).overlaps(tab.bounding_box(css(".save-warning")))
}

test "the warning isn't on the printed report" {
  set_time_limit(120s)
  tab = open_tab("/queues/1/mornings/1")
  tab.set_storage_full(true)
  stay(tab)
  tab.click("Report")
  expect tab.is_visible(warning)
  tab.set_printing(true)
  expect tab.is_visible("Queue 1 · 1 of 14 mornings") and not tab.is_visible(warning)
}

// In the tab that's returned, her stay on morning 2 of queue 1 couldn't be saved. There's room
// again.
fn open_tab_that_is_behind() -> BrowserTab {
  tab = open_full_tab()
  stay_on_the_next(tab)
  expect is_warned(tab)
  tab.set_storage_full(false)
  tab
}

// What the report's log has under "Your call" and "You said", after a reload.
fn saved_calls(tab: BrowserTab, queue: Int) -> List<Text> {
  tab.visit("/queues/{queue}/report")
  log_rows(tab).map(row => "{row.call} at {row.said}")
}

test "a call that couldn't be saved is saved with the next, though another tab has saved since" {
  set_time_limit(120s)
  tab = open_tab_that_is_behind()
  stay(open_tab("/queues/2/mornings/1"))
  for _ in 3..=14 {
    stay_on_the_next(tab)
    expect not is_warned(tab)
  }

  tab.visit("/")
  [other, own] = queue_rows(tab) else panic("two queues are listed")
  expect other.queue == "Queue 2" and other.mornings == "1 of 14"
  expect other.sound_mornings == "1" and other.overconfidence == "+15"
  expect own == QueueRow {
    queue: "Queue 1",
    mornings: "14 of 14",
    sound_mornings: "3",
    overconfidence: "+24.3",
    judgment: "0",
    luck: "0",
  }
}

test "another tab's call for the same morning stands, and her next is saved after it" {
  set_time_limit(120s)
  tab = open_tab_that_is_behind()
  make_call(open_tab("/queues/1/mornings/2"), :sail, 80)
  stay_on_the_next(tab)
  expect not is_warned(tab)
  expect saved_calls(tab, 1) == ["Stay at 50%", "Sail at 80%", "Stay at 50%"]
}

test "a removal that couldn't be saved is saved with the next, though another tab has removed one" {
  set_time_limit(120s)
  tab = open_home_with_queues(4)
  tab.set_storage_full(true)
  remove(tab, 4)
  tab.set_storage_full(false)
  remove(open_tab("/"), 3)
  remove(tab, 2)
  expect not is_warned(tab)
  tab.reload()
  expect latest(tab) == ["Queue 1"]
}

test "her next call is saved though another tab is waiting for the buoy on an earlier morning" {
  set_time_limit(120s)
  tab = open_tab_that_is_behind()
  other = open_tab("/queues/1/mornings/2")
  delay(other, 70)
  tab.click("Next morning")
  make_call_and_watch(tab, :stay, 50)
  expect not is_warned(tab) and tab.is_visible("Go to morning 2")
  call_again(other, :go, 90)
  expect saved_calls(tab, 1) == ["Stay at 50%", "Delay, then go at 70%, then 90%", "Stay at 50%"]
}

test "if both tabs delayed, the saved delay stands, and takes her second call" {
  set_time_limit(120s)
  tab = open_full_tab()
  tab.click("Next morning")
  delay(tab, 50)
  tab.set_storage_full(false)
  delay(open_tab("/queues/1/mornings/2"), 70)
  call_again(tab, :go, 90)
  expect not is_warned(tab)
  expect saved_calls(tab, 1) == ["Stay at 50%", "Delay, then go at 70%, then 90%"]
}

test "a queue that an old page saved first keeps the old rules, and takes her calls up to a delay" {
  set_time_limit(120s)
  (tab, delays) = (open_tab("/queues/1/mornings/1"), each(false, true))
  tab.set_storage_full(true)
  stay(tab)
  stay_on_the_next(tab)
  tab.set_storage_full(false)
  save_answers(tab, [sailed], book: each(old_books))
  tab.click("Next morning")
  make_call_and_watch(tab, if delays { :delay } else { :stay }, 50)
  expect is_warned(tab) == delays
  expect saved_calls(tab, 1).join(", ")
    == "Sail at 80%" + ", Stay at 50%".repeat(if delays { 1 } else { 2 })
  expect tab.count(css("#old-rules")) == 1
}

test "a call that an old page has saved stands over one in its queue that couldn't be saved" {
  set_time_limit(120s)
  (tab, book) = (open_tab("/queues/1/mornings/2"), each(old_books))
  save_answers(tab, [sailed], book: book)
  tab.set_storage_full(true)
  stay(tab)
  tab.set_storage_full(false)
  save_answers(tab, [sailed, called(:sail, 90)], book: book)
  stay_on_the_next(tab)
  expect not is_warned(tab)
  expect saved_calls(tab, 1) == ["Sail at 80%", "Sail at 90%", "Stay at 50%"]
}

test "catching up doesn't put back a queue that another tab has put back and removed again" {
  set_time_limit(120s)
  tab = open_home_with_queues(2)
  remove(tab, 2)
  tab.set_storage_full(true)
  go_to(tab, 2)
  stay(tab)
  tab.set_storage_full(false)
  other = open_tab("/queues/2/mornings/2")
  stay(other)
  other.visit("/")
  remove(other, 2)
  go_to(tab, 1)
  stay(tab)
  expect not is_warned(tab)
  tab.visit("/")
  expect latest(tab) == ["Queue 1"]
}

// A plain model of saving. Each call has a place of its own, and the first to be saved there
// stands.
data Place { queue: Int, morning: Int, is_second: Bool }
data Made { waits: Bool, confidence: Int }
data Changes { calls: Map<Place, Made> = Map(), is_removed: Map<Int, Bool> = Map() }

// What's left of a tab's changes, without those that the saved ones have settled.
fn Changes.unsettled(self, saved: Changes) -> Changes {
  Changes {
    calls: Map.of(
      @calls.keys().filter(place => {
        first = saved.calls.get(Place { ..place, is_second: false }) else return true
        place.is_second and first.waits and not saved.calls.has(place)
      }),
      place => (place, @calls[place]),
    ),
    is_removed: Map.of(
      @is_removed.keys()
        .filter(queue => @is_removed[queue] != (saved.is_removed.get(queue) else false)),
      queue => (queue, @is_removed[queue]),
    ),
  }
}

fn in_storage(tab: BrowserTab) -> Changes {
  var found = Changes {}
  removals = json.decode<Removals>(saved_removals(tab) else "\{}")
  for queue in 1..=3 {
    book: Book = if queue == 1 { :before_buoy } else { :with_buoy }
    for index, answer in json.decode<Logbook>(saved_text(tab, book) else "\{}").answers(queue) {
      place = Place { queue, morning: index + 1, is_second: false }
      found.calls[place] = Made { waits: answer.call == :delay, confidence: answer.confidence }
      second = answer.second else continue
      found.calls[Place { ..place, is_second: true }] = Made {
        waits: second.call == :stand_down,
        confidence: second.confidence,
      }
    }

    found.is_removed[queue] = removals.has(queue)
  }

  found
}

data TabTurn { is_second_tab: Bool, deed: Deed, is_full: Bool }
type TabTurns = List<TabTurn> where it.size <= 10

test "whatever two tabs do, all is saved once there's room, and no saved call changes" (
  turns: TabTurns,
) {
  set_time_limit(300s)
  tabs = [open_tab("/"), open_tab("/")]
  save_answers(tabs[0], [stayed], book: :before_buoy)
  var saved = in_storage(tabs[0]), unsaved = [Changes {}, Changes {}]
  for index, turn in turns {
    which = if turn.is_second_tab { 1 } else { 0 }
    tab = tabs[which]
    tab.set_storage_full(turn.is_full)
    match turn.deed {
      :call(queue, waits) => {
        go_to(tab, queue)
        morning = (tab.address().cut_last('/').1 else "").to_int() else panic("not a morning")
        place = Place { queue, morning, is_second: tab.count(css("#buoy")) == 1 }
        unsaved[which].calls[place] = Made { waits, confidence: 10 * index }
        if tab.count(css("#removed")) == 1 { unsaved[which].is_removed[queue] = false }
        make_call_and_watch(tab, if waits { :delay } else { :sail }, 10 * index)
      }
      :remove(queue) => {
        tab.click("Sail or Stay Ashore")
        if not tab.is_visible("Queue {queue}") { continue }
        unsaved[which].is_removed[queue] = true
        remove(tab, queue)
      }
    }

    if not turn.is_full {
      own = unsaved[which].unsettled(saved)
      for place, made in own.calls { saved.calls[place] = made }
      for queue, is_removed in own.is_removed { saved.is_removed[queue] = is_removed }
    }

    for edit changes in unsaved { changes = changes.unsettled(saved) }
    expect in_storage(tab) == saved
    expect is_warned(tab) == (unsaved[which] != Changes {})
  }
}
