// What the page remembers. Other files can change it only by `answer`, `answer_again` and
// `remove_queue`.
import json
import page { StorageArea }
import storage
import ./rules/buoy { Half }
import ./rules/catching_up { caught_up }
import ./rules/logbook { Answer, Logbook, Progress, SecondAnswer, combined, read_logbook }
import ./rules/logbooks { Logbooks, progress_from }
import ./rules/queue { Queue, QueueNumber }
import ./rules/removals { Removals, listed }
import ./rules/review { Review }

const old_key = "logbook"
const new_key = "logbook-with-buoy"
const removals_key = "removed-queues"

// The first versions of the page saved here, and a tab that still has one goes on doing so. Her
// next answer in an old queue carries them over.
live saved_earliest = storage.slot(old_key, Logbook(), from_text: read_logbook)

// The queues that were begun before the buoy. Unlike the usual area, this one outlasts a browser
// that's killed.
live saved_before_buoy = storage.slot(
  old_key,
  @saved_earliest.value,
  from_text: read_logbook,
  area: :unsent,
  shows_notice: false,
)

live before_buoy = @saved_before_buoy.value.with_missing(@saved_earliest.value)

// The other queues have a key of their own, since a tab that still has the old page would drop
// their second calls when it saved.
live saved =
  storage.slot(new_key, Logbook(), from_text: read_logbook, area: :unsent, shows_notice: false)

fn logbooks() -> Logbooks {
  Logbooks { before_buoy: @before_buoy, with_buoy: @saved.value }
}

// These have their own key too, so that no tab can undo a removal by saving a logbook.
live removed = storage.slot(removals_key, Removals(), area: :unsent, shows_notice: false)

// The queues that this tab has removed or put back, where that isn't saved yet.
var unsaved_removals = List<QueueNumber>()
live _other_tabs = storage.watch(removals_key, on.outside_change: forget_saved_removals())

// A slot's own notice comes only with the first of a run of failed saves, so the page has its own.
pub var shows_save_warning = false

pub fn dismiss_save_warning() { @shows_save_warning = false }

live has_lost_old_answers = @saved_before_buoy.value.was_damaged
  or @saved_before_buoy.is_unreadable
  or (@saved_before_buoy.found is none and @saved_earliest.is_unreadable)

pub live has_lost_answers =
  @has_lost_old_answers or @saved.value.was_damaged or @saved.is_unreadable

// Pairing the logbooks copies both, which is too slow to do for each queue of a long history.
pub fn progress(queue: QueueNumber) -> Progress {
  claim result == logbooks().progress(queue)

  progress_from(@before_buoy.answers(queue), @saved.value.answers(queue))
}

// The screens learn the weather here, and only for the mornings whose calls are all saved.
pub fn reviews(dealt: Queue) -> List<Review> {
  claim result == dealt.reviews(logbooks().progress(dealt.number))

  dealt.reviews(progress(dealt.number))
}

// They learn its half here, and only for a morning whose delay is saved.
pub fn buoy_report(dealt: Queue) -> Half? {
  claim result == dealt.buoy_report(logbooks().progress(dealt.number))

  dealt.buoy_report(progress(dealt.number))
}

// If another tab has answered this morning first, that answer stands, and is the one that's shown.
// That goes for a tab with an old page too, so the rules are read from the newest old logbook.
pub fn answer(queue: QueueNumber, index: Int, given: Answer) {
  stored = stored_before_buoy()
  earlier = combined(:before_buoy, stored.answers(queue), @saved_before_buoy.value.answers(queue))
  rules = progress_from(earlier, @saved.value.answers(queue)).rules
  if rules == :with_buoy {
    if @has_lost_old_answers { set_damage_aside() }
    return save_with_buoy(queue, logbook => logbook.record(queue, rules, index, given))
  }

  is_recorded = @saved_before_buoy.change(logbook => {
    logbook = stored.with_missing(logbook)
    logbook.record(queue, rules, index, given)
  })

  if is_recorded { put_back(queue) }
  finish_saving(@saved.value)
}

// She may never answer in an old queue again, and shouldn't be told of its damage for ever. A slot
// wouldn't save what it could read, since that hasn't changed.
fn set_damage_aside() {
  readable = stored_before_buoy()
  if Storage.get(:unsent, old_key) is some(damaged) {
    _ = Storage.set(:unsent, "{old_key}.unread", damaged)
  }

  _ = Storage.set(:unsent, old_key, json.encode(readable))
}

pub fn answer_again(queue: QueueNumber, index: Int, given: SecondAnswer) {
  save_with_buoy(queue, logbook => logbook.record_second(queue, index, given))
}

// A tab that's behind records her call in the logbook that she has been playing from, where it's
// the next one whatever others have saved.
fn save_with_buoy(queue: QueueNumber, record: pure fn(edit Logbook) -> Bool) {
  if @saved.has_failed {
    var own = copy @saved.value
    if record(edit own) { put_back(queue) }
    finish_saving(own)
  } else {
    if @saved.change(record) { put_back(queue) }
    finish_saving(@saved.value)
  }
}

pub fn remove_queue(queue: QueueNumber) {
  change_removal(queue, removals => removals.add(queue))
  finish_saving(@saved.value)
}

pub fn is_removed(queue: QueueNumber) -> Bool { @removed.value.has(queue) }

// A queue that she plays on in has to be listed, or she'd lose her place. If this tab hasn't heard
// of its removal, she wasn't told that her call would undo that, so it doesn't.
fn put_back(queue: QueueNumber) {
  if is_removed(queue) { change_removal(queue, removals => removals.put_back(queue)) }
}

fn change_removal(queue: QueueNumber, change: pure fn(edit Removals)) {
  catch_up_removals()
  @removed.change(change)
  @unsaved_removals.push(queue)
}

// Every call and every removal ends here, and so saves any that couldn't be saved before. A slot
// whose save has failed keeps its value, but hears no more from other tabs, and won't `change` what
// they save. So catching up reads the storage itself, and uses `set`.
fn finish_saving(with_buoy: Logbook) {
  has_left_calls_out = catch_up_calls(with_buoy)
  catch_up_removals()
  forget_saved_removals()
  @shows_save_warning =
    has_left_calls_out or @saved_before_buoy.has_failed or @saved.has_failed or @removed.has_failed
}

// Returns true if a call had to be left out.
fn catch_up_calls(with_buoy: Logbook) -> Bool {
  if not @saved_before_buoy.has_failed and not @saved.has_failed { return false }
  stored = Logbooks {
    before_buoy: stored_before_buoy(),
    with_buoy: stored_logbook(:unsent, new_key),
  }

  all = caught_up(stored, Logbooks { before_buoy: @saved_before_buoy.value, with_buoy })
  if @saved_before_buoy.has_failed or all.before_buoy != stored.before_buoy {
    @saved_before_buoy.set(all.before_buoy)
  }

  if @saved.has_failed { @saved.set(all.with_buoy) }
  all.lacks_a_morning_of(with_buoy)
}

fn catch_up_removals() {
  if not @removed.has_failed { return }
  var all = stored_removals()
  all.catch_up(@removed.value, @unsaved_removals)
  @removed.set(all)
}

// Once any tab has saved the same change, this one mustn't make it again over a later one.
fn forget_saved_removals() {
  (stored, own) = (stored_removals(), @removed.value)
  @unsaved_removals.retain(queue => stored.has(queue) != own.has(queue))
}

fn stored_before_buoy() -> Logbook {
  stored_logbook(:unsent, old_key).with_missing(stored_logbook(:local, old_key))
}

// As in the slots, what can't be read starts again.
fn stored_logbook(area: StorageArea, key: Str) -> Logbook {
  text = Storage.get(area, key) else return Logbook()
  read_logbook(text) else Logbook()
}

fn stored_removals() -> Removals {
  text = Storage.get(:unsent, removals_key) else return Removals()
  json.try_decode<Removals>(text) else Removals()
}

// The newest comes first.
pub live listed_queues = listed(logbooks(), @removed.value)
