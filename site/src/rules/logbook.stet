// Her answers, which are all that's saved. The mornings are dealt again from the queue's number.
import json { Json }
import ./queue { QueueNumber, queue_length }
import ./scoring { Call }

// How sure she is that the call will come off, in percent.
pub type Confidence = Int where 0 <= it <= 100

pub data Answer { call: Call, confidence: Confidence }

// The answers to a queue's first mornings, in order.
pub type Answers = List<Answer> where it.size <= queue_length

pub type Logbook {
  queues: Map<QueueNumber, Answers> = Map(),
  // Whether a queue was left out when this was read.
  pub readonly was_damaged: Bool = false,
}
  // No method changes or drops an answer that's been given.
  claim every method {
    every number: QueueNumber { @answers(number).starts_with((old self).answers(number)) }
  }

pub Logbook is Json {
  is_saved = true
  skip was_damaged
}

pub fn Logbook.new() -> Logbook { Logbook {} }

data Unchecked is Json { queues: List<json.RawJson> }

// A damaged queue doesn't take the others with it.
pub fn read_logbook(text: Str) -> Logbook? {
  if json.try_decode<Logbook>(text) is some(whole) { return whole }
  var rescued = Logbook { was_damaged: true }
  for entry in (try json.try_decode<Unchecked>(text)).queues {
    alone = json.try_decode<Logbook>(json.fill(`{"queues":[?]}`, entry)) else continue
    for number, answers in alone.queues { rescued.queues[number] = answers }
  }

  rescued
}

pub fn Logbook.answers(self, number: QueueNumber) -> Answers { @queues.get(number) else [] }

// The queues that she has begun, with the newest first.
pub fn Logbook.numbers(self) -> List<QueueNumber> { @queues.keys().reversed() }

// An answer names its morning, so that a second press or another tab can neither change a call
// whose weather has been seen, nor spill over on to a morning that hasn't.
pub fn Logbook.record(edit self, number: QueueNumber, index: Int, answer: Answer) -> Bool {
  claim result == (index == old @answers(number).size and index < queue_length)
  claim if result { @answers(number) == old @answers(number) + [answer] }
  claim if not result { identical(self, old self) }
  claim every other: QueueNumber {
    other == number or @answers(other) == (old self).answers(other)
  }

  earlier = @answers(number)
  if index != earlier.size or index >= queue_length { return false }
  @queues[number] = earlier + [answer]
  true
}
