// Which queues the first screen lists. A removed queue keeps its calls in the logbook, or she could
// make them again after seeing the weather.
import json { Json }
import ./logbook { Logbook }
import ./queue { QueueNumber }

pub type Removals { queues: Set<QueueNumber> = Set() }

pub Removals is Json { is_saved = true }

pub fn Removals.new() -> Removals { Removals {} }

pub fn Removals.has(self, number: QueueNumber) -> Bool { @queues.has(number) }

pub fn Removals.add(edit self, number: QueueNumber) {
  claim every queue: QueueNumber { @has(queue) == (queue == number or (old self).has(queue)) }

  @queues.add(number)
}

pub fn Removals.put_back(edit self, number: QueueNumber) {
  claim every queue: QueueNumber { @has(queue) == (queue != number and (old self).has(queue)) }

  @queues.swap_remove(number)
}

// The queues that she has begun and not removed, with the newest first.
pub fn listed(before_buoy: Logbook, with_buoy: Logbook, removals: Removals) -> List<QueueNumber> {
  begun = with_buoy.numbers() + before_buoy.numbers().filter(queue => not with_buoy.has(queue))
  begun.filter(queue => not removals.has(queue))
}
