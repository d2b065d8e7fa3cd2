// What the page remembers. Other files can change it only by `answer`, `answer_again` and
// `remove_queue`.
import json
import router
import storage
import ./rules/buoy { Half }
import ./rules/logbook { Answer, Logbook, Progress, SecondAnswer, progress_in, read_logbook }
import ./rules/queue { Queue, QueueNumber, queue_length }
import ./rules/removals { Removals, listed }
import ./rules/review { Review }

// The first versions of the page saved here, and a tab that still has one goes on doing so. Her
// next answer in an old queue carries them over.
live saved_earliest = storage.slot("logbook", Logbook(), from_text: read_logbook)

// The queues that were begun before the buoy. Unlike the usual area, this one outlasts a browser
// that's killed.
live saved_before_buoy = storage.slot(
  "logbook",
  @saved_earliest.value,
  from_text: read_logbook,
  area: :unsent,
  shows_notice: false,
)

live before_buoy = @saved_before_buoy.value.with_missing(@saved_earliest.value)

// The other queues have a key of their own, since a tab that still has the old page would drop
// their second calls when it saved.
live saved = storage.slot(
  "logbook-with-buoy",
  Logbook(),
  from_text: read_logbook,
  area: :unsent,
  shows_notice: false,
)

// These have their own key too, so that no tab can undo a removal by saving a logbook.
live removed = storage.slot("removed-queues", Removals(), area: :unsent, shows_notice: false)

// A slot's own notice comes only with the first of a run of failed saves, so the page has its own.
pub var shows_save_warning = false

pub fn dismiss_save_warning() { @shows_save_warning = false }

// Every call and every removal ends here, and so saves any that couldn't be saved before.
fn finish_saving() {
  if @saved_before_buoy.has_failed {
    @saved_before_buoy.change(_ => {})
  }

  if @saved.has_failed {
    @saved.change(_ => {})
  }

  if @removed.has_failed {
    @removed.change(_ => {})
  }

  @shows_save_warning = @saved_before_buoy.has_failed or @saved.has_failed or @removed.has_failed
}

live has_lost_old_answers = @saved_before_buoy.value.was_damaged
  or @saved_before_buoy.is_unreadable
  or (@saved_before_buoy.found is none and @saved_earliest.is_unreadable)

pub live has_lost_answers =
  @has_lost_old_answers or @saved.value.was_damaged or @saved.is_unreadable

pub fn progress(queue: QueueNumber) -> Progress { progress_in(queue, @before_buoy, @saved.value) }

// The screens learn the weather here, and only for the mornings whose calls are all saved.
pub fn reviews(dealt: Queue) -> List<Review> {
  claim result == dealt.reviews(progress_in(dealt.number, @before_buoy, @saved.value))

  dealt.reviews(progress(dealt.number))
}

// They learn its half here, and only for a morning whose delay is saved.
pub fn buoy_report(dealt: Queue) -> Half? {
  claim result == dealt.buoy_report(progress_in(dealt.number, @before_buoy, @saved.value))

  dealt.buoy_report(progress(dealt.number))
}

// If another tab has answered this morning first, that answer stands, and is the one that's shown.
// That goes for a tab with an old page too, so the rules are read from the newest old logbooks.
pub fn answer(queue: QueueNumber, index: Int, given: Answer) {
  @saved_earliest.read_again()
  @saved_before_buoy.read_again()
  (rules, earliest) = (progress(queue).rules, @saved_earliest.value)
  is_recorded = if rules == :before_buoy {
    @saved_before_buoy.change(logbook => {
      logbook = logbook.with_missing(earliest)
      logbook.record(queue, rules, index, given)
    })
  } else {
    if @has_lost_old_answers { set_damage_aside() }
    @saved.change(logbook => logbook.record(queue, rules, index, given))
  }

  if is_recorded { put_back(queue) }
  finish_saving()
}

// She may never answer in an old queue again, and shouldn't be told of its damage for ever. A slot
// wouldn't save what it could read, since that hasn't changed.
fn set_damage_aside() {
  if Storage.get(:unsent, "logbook") is some(damaged) {
    _ = Storage.set(:unsent, "logbook.unread", damaged)
  }

  _ = Storage.set(:unsent, "logbook", json.encode(@saved_before_buoy.value))
}

pub fn answer_again(queue: QueueNumber, index: Int, given: SecondAnswer) {
  if @saved.change(logbook => logbook.record_second(queue, index, given)) { put_back(queue) }
  finish_saving()
}

pub fn remove_queue(queue: QueueNumber) {
  @removed.change(removals => removals.add(queue))
  finish_saving()
}

pub fn is_removed(queue: QueueNumber) -> Bool { @removed.value.has(queue) }

// A queue that she plays on in has to be listed, or she'd lose her place. If this tab hasn't heard
// of its removal, she wasn't told that her call would undo that, so it doesn't.
fn put_back(queue: QueueNumber) {
  if is_removed(queue) { @removed.change(removals => removals.put_back(queue)) }
}

// The newest comes first.
pub live listed_queues = listed(@before_buoy, @saved.value, @removed.value)

// The newest of them that has mornings left.
pub live unfinished_queue =
  @listed_queues.first_where(queue => progress(queue).finished() < queue_length)

// Leads to the next morning that needs a call, or to the report if there's none.
pub fn resume_address(queue: QueueNumber) -> Href {
  finished = progress(queue).finished()
  if finished < queue_length {
    "/queues/{queue}/mornings/{finished + 1}"
  } else {
    "/queues/{queue}/report"
  }
}

pub fn start_new_queue() {
  loop {
    queue: QueueNumber = 100_000 + Random.below(900_000)
    if progress(queue).answers.is_empty() { return router.push(resume_address(queue)) }
  }
}
