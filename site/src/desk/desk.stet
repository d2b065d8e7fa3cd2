// What the page remembers. Other files can change it only by `answer`, `answer_again` and
// `remove_queue`.
import storage
import ../rules/buoy { Half }
import ../rules/catching_up { caught_up }
import ../rules/logbook { Answer, Logbook, Progress, SecondAnswer, combined, read_logbook }
import ../rules/logbooks { Logbooks, progress_from }
import ../rules/queue { Queue, QueueNumber }
import ../rules/review { Review }
import ./own_removals
import ./stored

// The first versions of the page saved here, and a tab that still has one goes on doing so. Her
// next answer in an old queue carries them over.
live saved_earliest = storage.slot(stored.before_buoy_key, Logbook(), from_text: read_logbook)

// The queues that were begun before the buoy. Unlike the usual area, this one outlasts a browser
// that's killed.
live saved_before_buoy = storage.slot(
  stored.before_buoy_key,
  @saved_earliest.value,
  from_text: read_logbook,
  area: :unsent,
  shows_notice: false,
)

live before_buoy = @saved_before_buoy.value.with_missing(@saved_earliest.value)

// The other queues have a key of their own, since a tab that still has the old page would drop
// their second calls when it saved.
live saved = storage.slot(
  stored.with_buoy_key,
  Logbook(),
  from_text: read_logbook,
  area: :unsent,
  shows_notice: false,
)

fn logbooks() -> Logbooks {
  Logbooks { before_buoy: @before_buoy, with_buoy: @saved.value }
}

// A slot's own notice comes only with the first of a run of failed saves, so the page has its own.
pub var shows_save_warning = false

pub fn dismiss_save_warning() { @shows_save_warning = false }

live has_lost_old_answers = @saved_before_buoy.value.was_damaged
  or @saved_before_buoy.is_unreadable
  or (@saved_before_buoy.found is none and @saved_earliest.is_unreadable)

pub live has_lost_answers =
  @has_lost_old_answers or @saved.value.was_damaged or @saved.is_unreadable

// Pairing the logbooks copies both, which is too slow to do for each queue of a long history.
pub fn progress(queue: QueueNumber) -> Progress {
  claim result == logbooks().progress(queue)

  progress_from(@before_buoy.answers(queue), @saved.value.answers(queue))
}

// The screens learn the weather here, and only for the mornings whose calls are all saved.
pub fn reviews(dealt: Queue) -> List<Review> {
  claim result == dealt.reviews(logbooks().progress(dealt.number))

  dealt.reviews(progress(dealt.number))
}

// They learn its half here, and only for a morning whose delay is saved.
pub fn buoy_report(dealt: Queue) -> Half? {
  claim result == dealt.buoy_report(logbooks().progress(dealt.number))

  dealt.buoy_report(progress(dealt.number))
}

// If another tab has answered this morning first, that answer stands, and is the one that's shown.
// That goes for a tab with an old page too, so the rules are read from the newest old logbook.
pub fn answer(queue: QueueNumber, index: Int, given: Answer) {
  found = stored.before_buoy()
  earlier = combined(:before_buoy, found.answers(queue), @saved_before_buoy.value.answers(queue))
  rules = progress_from(earlier, @saved.value.answers(queue)).rules
  if rules == :with_buoy {
    if @has_lost_old_answers { set_damage_aside() }
    return save_with_buoy(queue, logbook => logbook.record(queue, rules, index, given))
  }

  is_recorded = @saved_before_buoy.change(logbook => {
    logbook = found.with_missing(logbook)
    logbook.record(queue, rules, index, given)
  })

  if is_recorded { own_removals.put_back(queue) }
  finish_saving(@saved.value)
}

// She may never answer in an old queue again, and shouldn't be told of its damage for ever. A slot
// wouldn't save what it could read, since that hasn't changed.
fn set_damage_aside() { stored.set_damage_aside(stored.before_buoy()) }

pub fn answer_again(queue: QueueNumber, index: Int, given: SecondAnswer) {
  save_with_buoy(queue, logbook => logbook.record_second(queue, index, given))
}

// A tab that's behind records her call in the logbook that she has been playing from, where it's
// the next one whatever others have saved.
fn save_with_buoy(queue: QueueNumber, record: pure fn(edit Logbook) -> Bool) {
  if @saved.has_failed {
    var own = copy @saved.value
    if record(edit own) { own_removals.put_back(queue) }
    finish_saving(own)
  } else {
    if @saved.change(record) { own_removals.put_back(queue) }
    finish_saving(@saved.value)
  }
}

pub fn remove_queue(queue: QueueNumber) {
  own_removals.add(queue)
  finish_saving(@saved.value)
}

pub fn is_removed(queue: QueueNumber) -> Bool { own_removals.has(queue) }

// Every call and every removal ends here, and so saves any that couldn't be saved before. A slot
// whose save has failed keeps its value, but hears no more from other tabs, and won't `change` what
// they save. So catching up reads the storage itself, and uses `set`.
fn finish_saving(with_buoy: Logbook) {
  has_left_calls_out = catch_up_calls(with_buoy)
  own_removals.catch_up()
  @shows_save_warning = has_left_calls_out
    or @saved_before_buoy.has_failed
    or @saved.has_failed
    or own_removals.has_failed
}

// Returns true if a call had to be left out.
fn catch_up_calls(with_buoy: Logbook) -> Bool {
  if not @saved_before_buoy.has_failed and not @saved.has_failed { return false }
  found = stored.logbooks()
  all = caught_up(found, Logbooks { before_buoy: @saved_before_buoy.value, with_buoy })
  if @saved_before_buoy.has_failed or all.before_buoy != found.before_buoy {
    @saved_before_buoy.set(all.before_buoy)
  }

  if @saved.has_failed { @saved.set(all.with_buoy) }
  all.lacks_a_morning_of(with_buoy)
}

// The newest comes first.
pub live listed_queues = own_removals.listed_in(logbooks())
