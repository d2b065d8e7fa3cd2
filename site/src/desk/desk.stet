// What the page remembers, as the screens see it. They can change it only by `answer`,
// `answer_again` and `remove_queue`.
//
// In this folder, "own" means this tab's view, which has whatever she did here, saved or not.
// "Stored" means what's really in the browser's storage.
import ../rules/buoy { Half }
import ../rules/logbook { Answer, Logbook, Progress, SecondAnswer }
import ../rules/queue { Queue, QueueNumber }
import ../rules/review { Review }
import ./own_calls { Recorded }
import ./own_removals

pub fn progress(queue: QueueNumber) -> Progress { own_calls.progress(queue) }

// The screens learn the weather here, and only for the mornings that have had all their calls,
// whether or not those could be saved.
pub fn reviews(dealt: Queue) -> List<Review> {
  claim result == dealt.reviews(own_calls.logbooks().progress(dealt.number))

  dealt.reviews(progress(dealt.number))
}

// They learn its half here, and only between a delay, saved or not, and its second call.
pub fn buoy_report(dealt: Queue) -> Half? {
  claim result == dealt.buoy_report(own_calls.logbooks().progress(dealt.number))

  dealt.buoy_report(progress(dealt.number))
}

// The newest comes first.
pub live listed_queues = own_removals.listed_in(own_calls.logbooks())

pub fn is_removed(queue: QueueNumber) -> Bool { own_removals.has(queue) }

pub live has_lost_answers = own_calls.has_damage

// A slot's own notice comes only with the first of a run of failed saves, so the page has its own.
pub var shows_save_warning = false

pub fn dismiss_save_warning() { @shows_save_warning = false }

// If another tab has answered this morning first, that answer stands, and is the one that's shown.
pub fn answer(queue: QueueNumber, index: Int, given: Answer) {
  finish_call(queue, own_calls.record_first(queue, index, given))
}

pub fn answer_again(queue: QueueNumber, index: Int, given: SecondAnswer) {
  finish_call(queue, own_calls.record_second(queue, index, given))
}

// A queue that she plays on in has to be listed, or she'd lose her place.
fn finish_call(queue: QueueNumber, recorded: Recorded) {
  if recorded.is_accepted { own_removals.put_back(queue) }
  finish_saving(held_back: recorded.held_back)
}

pub fn remove_queue(queue: QueueNumber) {
  own_removals.add(queue)
  finish_saving()
}

// Every call and every removal ends here, and so saves any that couldn't be saved before.
fn finish_saving(held_back: Logbook? = none) {
  has_left_calls_out = own_calls.catch_up(held_back)
  own_removals.catch_up()
  @shows_save_warning = has_left_calls_out or own_calls.has_failed or own_removals.has_failed
}
