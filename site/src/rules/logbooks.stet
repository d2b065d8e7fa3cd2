// The two logbooks, one for each set of rules.
import ./logbook { Answers, Logbook, Progress }
import ./queue { QueueNumber }

pub data Logbooks { before_buoy: Logbook, with_buoy: Logbook }

// A queue is played by the rules of the logbook that has its answers, and a new one has the buoy.
// Only a tab that still has the old page can put it in both, and that mustn't regrade it.
pub fn Logbooks.progress(self, number: QueueNumber) -> Progress {
  spec is_old = @before_buoy.answers(number).size > 0 and @with_buoy.answers(number).size == 0
  claim (result.rules == :before_buoy) == is_old
  claim result.answers
    == if is_old { @before_buoy.answers(number) } else { @with_buoy.answers(number) }

  progress_from(@before_buoy.answers(number), @with_buoy.answers(number))
}

// The same, from one queue's answers in each logbook.
pub fn progress_from(before_buoy: Answers, with_buoy: Answers) -> Progress {
  if with_buoy.is_empty() and not before_buoy.is_empty() {
    return Progress { rules: :before_buoy, answers: before_buoy }
  }

  Progress { rules: :with_buoy, answers: with_buoy }
}

// The queues that she has begun, with the newest first.
pub fn Logbooks.begun(self) -> List<QueueNumber> {
  claim every queue: QueueNumber {
    result.has(queue) == (@before_buoy.has(queue) or @with_buoy.has(queue))
  }

  @with_buoy.numbers() + @before_buoy.numbers().filter(queue => not @with_buoy.has(queue))
}

pub fn Logbooks.lacks_a_morning_of(self, own: Logbook) -> Bool {
  own.numbers().any(number => @progress(number).answers.size < own.answers(number).size)
}
