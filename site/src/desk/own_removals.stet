// This tab's own view of which queues are removed, which includes changes that it couldn't save.
import storage
import ../rules/logbooks { Logbooks }
import ../rules/queue { QueueNumber }
import ../rules/removals { Removals, listed }
import ./stored

live slot = storage.slot(stored.removals_key, Removals(), area: :unsent, shows_notice: false)

// The queues that this tab has removed or put back, where that isn't saved yet.
var unsaved = List<QueueNumber>()
live _other_tabs = storage.watch(stored.removals_key, on.outside_change: forget_what_is_saved())

internal live has_failed = @slot.has_failed

internal fn has(queue: QueueNumber) -> Bool { @slot.value.has(queue) }

internal fn listed_in(logbooks: Logbooks) -> List<QueueNumber> { listed(logbooks, @slot.value) }

internal fn add(queue: QueueNumber) { change(queue, all => all.add(queue)) }

// If this tab hasn't heard of the removal, she wasn't told that her call would undo that, so it
// doesn't.
internal fn put_back(queue: QueueNumber) {
  if has(queue) { change(queue, all => all.put_back(queue)) }
}

fn change(queue: QueueNumber, make_change: pure fn(edit Removals)) {
  save_after_failure()
  @slot.change(make_change)
  @unsaved.push(queue)
}

internal fn catch_up() {
  save_after_failure()
  forget_what_is_saved()
}

fn save_after_failure() {
  if not @has_failed { return }
  var all = stored.removals()
  all.catch_up(@slot.value, @unsaved)
  @slot.set(all)
}

// Once any tab has saved the same change, this one mustn't make it again over a later one.
fn forget_what_is_saved() {
  (saved, own) = (stored.removals(), @slot.value)
  @unsaved.retain(queue => saved.has(queue) != own.has(queue))
}
