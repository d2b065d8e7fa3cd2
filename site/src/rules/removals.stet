// Which queues the first screen lists. A removed queue keeps its calls in the logbook, or she could
// make them again after seeing the weather.
import json { Json }
import ./logbooks { Logbooks }
import ./queue { QueueNumber }

pub type Removals { queues: Set<QueueNumber> = Set() }

pub Removals is Json { is_saved = true }

pub fn Removals.new() -> Removals { Removals {} }

pub fn Removals.has(self, number: QueueNumber) -> Bool { @queues.has(number) }

pub fn Removals.add(edit self, number: QueueNumber) {
  claim every queue: QueueNumber { @has(queue) == (queue == number or (old self).has(queue)) }

  @queues.add(number)
}

pub fn Removals.put_back(edit self, number: QueueNumber) {
  claim every queue: QueueNumber { @has(queue) == (queue != number and (old self).has(queue)) }

  @queues.swap_remove(number)
}

// Takes over what a tab couldn't save, which is whether it has removed each of `unsaved`.
pub fn Removals.catch_up(edit self, own: Removals, unsaved: [QueueNumber]) {
  claim every queue: QueueNumber {
    @has(queue) == if unsaved.has(queue) { own.has(queue) } else { (old self).has(queue) }
  }

  for queue in unsaved {
    if own.has(queue) { @queues.add(queue) } else { @queues.swap_remove(queue) }
  }
}

// The queues that she has begun and not removed, with the newest first.
pub fn listed(logbooks: Logbooks, removals: Removals) -> List<QueueNumber> {
  claim every queue: QueueNumber {
    result.has(queue)
      == ((logbooks.before_buoy.has(queue) or logbooks.with_buoy.has(queue))
        and not removals.has(queue))
  }

  logbooks.begun().filter(queue => not removals.has(queue))
}

// Removing one queue costs no other its place in the list.
pub proof fn others_keep_their_order(
  logbooks: Logbooks,
  before: Removals,
  after: Removals,
  number: QueueNumber,
) {
  require every queue: QueueNumber { after.has(queue) == (queue == number or before.has(queue)) }
  claim listed(logbooks, after) == listed(logbooks, before).filter(queue => queue != number)

  proof filters_agree(logbooks.begun(), before, after, number)
}

proof fn filters_agree(
  queues: [QueueNumber],
  before: Removals,
  after: Removals,
  number: QueueNumber,
) {
  require every queue: QueueNumber { after.has(queue) == (queue == number or before.has(queue)) }
  claim queues.filter(queue => not after.has(queue))
    == queues.filter(queue => not before.has(queue)).filter(queue => queue != number)

  if queues.size > 0 {
    filters_agree(queues[..queues.size - 1], before, after, number)
  }
}
