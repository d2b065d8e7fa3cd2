// This tab's own view of her calls, which includes any that it couldn't save.
import storage
import ../rules/catching_up { caught_up }
import ../rules/logbook { Answer, Logbook, Progress, SecondAnswer, combined, read_logbook }
import ../rules/logbooks { Logbooks, progress_from }
import ../rules/queue { QueueNumber }
import ../rules/scoring { Rules }
import ./stored

// A tab that still has the very first version goes on saving here. Today's page only reads it, and
// her next call in an old queue carries it over.
live first_version_slot = storage.slot(stored.before_buoy_key, Logbook(), from_text: read_logbook)

live before_buoy_slot = storage.slot(
  stored.before_buoy_key,
  @first_version_slot.value,
  from_text: read_logbook,
  area: :unsent,
  shows_notice: false,
)

live with_buoy_slot = storage.slot(
  stored.with_buoy_key,
  Logbook(),
  from_text: read_logbook,
  area: :unsent,
  shows_notice: false,
)

// Every queue with the old rules, whichever version saved it.
live before_buoy = @before_buoy_slot.value.with_missing(@first_version_slot.value)

internal live has_failed = @before_buoy_slot.has_failed or @with_buoy_slot.has_failed

live has_old_damage = @before_buoy_slot.value.was_damaged
  or @before_buoy_slot.is_unreadable
  or (@before_buoy_slot.found is none and @first_version_slot.is_unreadable)

internal live has_damage =
  @has_old_damage or @with_buoy_slot.value.was_damaged or @with_buoy_slot.is_unreadable

internal fn logbooks() -> Logbooks {
  Logbooks { before_buoy: @before_buoy, with_buoy: @with_buoy_slot.value }
}

// Pairing the logbooks copies both, which is too slow to do for each queue of a long history.
internal fn progress(queue: QueueNumber) -> Progress {
  claim result == logbooks().progress(queue)

  progress_from(@before_buoy.answers(queue), @with_buoy_slot.value.answers(queue))
}

// A call isn't accepted if another tab has made it first. `held_back` is a logbook with the call in
// it, if that has been left for `catch_up` to save.
internal data Recorded { is_accepted: Bool, held_back: Logbook? = none }

internal fn record_first(queue: QueueNumber, index: Int, given: Answer) -> Recorded {
  stored_before_buoy = stored.before_buoy()
  rules = newest_rules(queue, stored_before_buoy)
  clear_old_damage(rules, stored_before_buoy)
  match rules {
    :before_buoy =>
      record_before_buoy(stored_before_buoy, logbook => logbook.record(queue, rules, index, given))
    :with_buoy => record_with_buoy(logbook => logbook.record(queue, rules, index, given))
  }
}

internal fn record_second(queue: QueueNumber, index: Int, given: SecondAnswer) -> Recorded {
  record_with_buoy(logbook => logbook.record_second(queue, index, given))
}

// A tab with an old page may have begun the queue, and this one may not have heard.
fn newest_rules(queue: QueueNumber, stored_before_buoy: Logbook) -> Rules {
  own = @before_buoy_slot.value.answers(queue)
  earlier = combined(:before_buoy, stored_before_buoy.answers(queue), own)
  progress_from(earlier, @with_buoy_slot.value.answers(queue)).rules
}

// A call in an old queue saves over that logbook's damage. But she may never make another, and
// shouldn't be told of it for ever. The slot wouldn't save what it could read, as that's unchanged.
fn clear_old_damage(rules: Rules, readable: Logbook) {
  if @has_old_damage and rules != :before_buoy { stored.set_damage_aside(readable) }
}

fn record_before_buoy(
  stored_before_buoy: Logbook,
  record: pure fn(edit Logbook) -> Bool,
) -> Recorded {
  is_accepted = @before_buoy_slot.change(logbook => {
    logbook = stored_before_buoy.with_missing(logbook)
    record(edit logbook)
  })

  Recorded { is_accepted }
}

// A tab that's behind records her call in the logbook that she has been playing from, where it's
// the next one whatever others have saved.
fn record_with_buoy(record: pure fn(edit Logbook) -> Bool) -> Recorded {
  if not @with_buoy_slot.has_failed {
    return Recorded { is_accepted: @with_buoy_slot.change(record) }
  }

  var held_back = copy @with_buoy_slot.value
  is_accepted = record(edit held_back)
  Recorded { is_accepted, held_back }
}

// Saves the calls that couldn't be saved before, and returns true if one had to be left out. A slot
// whose save has failed keeps its value, but hears no more from other tabs, and won't `change` what
// they save. So this reads what's stored, and uses `set`.
internal fn catch_up(held_back: Logbook?) -> Bool {
  // Reading the slot here, even when nothing has failed, was measured to make a call quicker. With
  // 15,000 queues it saves about a fifth.
  with_buoy = held_back else @with_buoy_slot.value
  if not @has_failed { return false }

  own = Logbooks { before_buoy: @before_buoy_slot.value, with_buoy }
  found = stored.logbooks()
  all = caught_up(found, own)
  if @before_buoy_slot.has_failed or all.before_buoy != found.before_buoy {
    @before_buoy_slot.set(all.before_buoy)
  }

  if @with_buoy_slot.has_failed { @with_buoy_slot.set(all.with_buoy) }
  all.lacks_a_morning_of(own.with_buoy)
}
