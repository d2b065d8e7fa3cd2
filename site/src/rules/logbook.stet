// Her answers, which are all that's saved of a queue. Its mornings are dealt again from its number.
import json { Json }
import ./queue { QueueNumber, queue_length }
import ./scoring { Call, Rules }
import ./second_call { SecondCall }

// How sure she is that the call will come off, in percent.
pub type Confidence = Int where 0 <= it <= 100

pub data SecondAnswer { call: SecondCall, confidence: Confidence }

// A morning's first call, and the second once she has made that.
pub data Answer { call: Call, confidence: Confidence, second: SecondAnswer? = none }

pub fn Answer.is_waiting(self, rules: Rules) -> Bool {
  claim result == (rules == :with_buoy and @call == :delay and @second is none)

  @call.waits_for_buoy(rules) and @second is none
}

// The answers to a queue's first mornings, in order.
pub type Answers = List<Answer> where it.size <= queue_length

// How far she has got in a queue, and the rules that it's played by.
pub data Progress { rules: Rules, answers: Answers }

// How many mornings have had all their calls.
pub fn Progress.finished(self) -> Int {
  claim 0 <= result <= @answers.size
  claim every index in 0..result { not @answers[index].is_waiting(@rules) }
  claim if result < @answers.size { @answers[result].is_waiting(@rules) }

  @answers.find_where(answer => answer.is_waiting(@rules)) else @answers.size
}

// Whether the next morning has had its delay, and not its second call.
pub fn Progress.is_waiting(self) -> Bool { @finished() < @answers.size }

// Every call in `before` is still there, as it was made.
pub spec fn keeps_calls(now: Answers, before: Answers) -> Bool {
  before.size <= now.size and every index, was in before {
    now[index] == was or Answer { ..now[index], second: none } == was
  }
}

pub type Logbook {
  pub readonly queues: Map<QueueNumber, Answers> = Map(),
  // Whether a queue was left out when this was read.
  pub readonly was_damaged: Bool = false,
}
  // No method changes or drops a call that's been made.
  claim every method {
    every number: QueueNumber { keeps_calls(@answers(number), (old self).answers(number)) }
  }

pub Logbook is Json {
  is_saved = true
  skip was_damaged
}

pub fn Logbook.new() -> Logbook { Logbook {} }

data Unchecked is Json { queues: List<json.RawJson> }

// A damaged queue doesn't take the others with it.
pub fn read_logbook(text: Str) -> Logbook? {
  if json.try_decode<Logbook>(text) is some(whole) { return whole }
  var rescued = Logbook { was_damaged: true }
  for entry in (try json.try_decode<Unchecked>(text)).queues {
    alone = json.try_decode<Logbook>(json.fill(`{"queues":[?]}`, entry)) else continue
    for number, answers in alone.queues { rescued.queues[number] = answers }
  }

  rescued
}

pub fn Logbook.answers(self, number: QueueNumber) -> Answers { @queues.get(number) else [] }

pub fn Logbook.has(self, number: QueueNumber) -> Bool { @queues.has(number) }

// The queues that she has begun, with the newest first.
pub fn Logbook.numbers(self) -> List<QueueNumber> {
  claim every number: QueueNumber { result.has(number) == @has(number) }

  @queues.keys().reversed()
}

// An answer names its morning, so that a second press or another tab can neither change a call
// whose weather has been seen, nor spill over on to a morning that hasn't.
pub fn Logbook.record(
  edit self,
  number: QueueNumber,
  rules: Rules,
  index: Int,
  answer: Answer,
) -> Bool {
  claim result
    == (index == old @answers(number).size
      and index < queue_length
      and every earlier in old @answers(number) { not earlier.is_waiting(rules) })
  claim if result { @answers(number) == old @answers(number) + [answer] }
  claim if not result { identical(self, old self) }
  claim every other: QueueNumber {
    other == number or @answers(other) == (old self).answers(other)
  }

  earlier = @answers(number)
  if index != earlier.size or index >= queue_length { return false }
  if earlier.any(other => other.is_waiting(rules)) { return false }
  @queues[number] = earlier + [answer]
  true
}

pub fn Logbook.record_second(
  edit self,
  number: QueueNumber,
  index: Int,
  second: SecondAnswer,
) -> Bool {
  spec before = Progress { rules: :with_buoy, answers: old @answers(number) }
  claim result == (before.is_waiting() and index == before.finished())
  claim if result {
    @answers(number)
      == before.answers.with_item_at(index, Answer { ..before.answers[index], second })
  }

  claim if not result { identical(self, old self) }
  claim every other: QueueNumber {
    other == number or @answers(other) == (old self).answers(other)
  }

  var progress = Progress { rules: :with_buoy, answers: @answers(number) }
  if not progress.is_waiting() or index != progress.finished() { return false }
  progress.answers[index].second = second
  @queues[number] = progress.answers
  true
}

// Adds the calls that only `other` has. Where both have one, this logbook's stands.
pub fn Logbook.add_missing(edit self, number: QueueNumber, rules: Rules, other: Answers) {
  claim @answers(number) == combined(rules, old @answers(number), other)
  claim every queue: QueueNumber {
    queue == number or @answers(queue) == (old self).answers(queue)
  }

  @queues[number] = combined(rules, @answers(number), other)
}

// The same for every queue, in two logbooks from before the buoy.
pub fn Logbook.with_missing(self, other: Logbook) -> Logbook {
  claim every number: QueueNumber {
    result.answers(number) == combined(:before_buoy, @answers(number), other.answers(number))
  }

  var both = copy self
  for number, answers in other.queues {
    invariant every queue: QueueNumber {
      both.answers(queue)
        == if _rest.has(queue) {
          @answers(queue)
        } else {
          combined(:before_buoy, @answers(queue), other.answers(queue))
        }
    }

    both.add_missing(number, :before_buoy, answers)
  }

  both
}

// A delay that's waiting takes the other's second call, if it has one. If not, the mornings after
// it are kept, and show once she has made that call.
pub fn combined(rules: Rules, standing: Answers, other: Answers) -> Answers {
  claim keeps_calls(result, standing)
  claim result.size == max(standing.size, other.size)
  claim every index in standing.size..other.size { result[index] == other[index] }
  claim every index, was in standing {
    result[index].second
      == if was.is_waiting(rules) and index < other.size { other[index].second } else { was.second }
  }

  List.filled_by(max(standing.size, other.size), index => {
    was = standing.get(index) else return other[index]
    if was.is_waiting(rules) { Answer { ..was, second: other.get(index)?.second } } else { was }
  })
}
