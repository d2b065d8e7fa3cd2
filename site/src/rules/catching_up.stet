// Putting the calls that a tab couldn't save together with those that others have saved since.
import ./logbook { Answers, combined, keeps_calls }
import ./logbooks { Logbooks }
import ./queue { QueueNumber }

pub fn caught_up(stored: Logbooks, own: Logbooks) -> Logbooks {
  // No saved call is changed or dropped, or hidden by a change of rules.
  claim every number: QueueNumber {
    (was, now) = (stored.progress(number), result.progress(number))
    was.answers.is_empty() or (now.rules == was.rules and keeps_calls(now.answers, was.answers))
  }

  // The tab's own calls fill in the rest, unless another tab saved the queue under the other rules.
  claim every number: QueueNumber {
    (was, mine, now) = (stored.progress(number), own.progress(number), result.progress(number))
    if not mine.answers.is_empty() and (was.answers.is_empty() or was.rules == mine.rules) {
      now.rules == mine.rules and now.answers == combined(mine.rules, was.answers, mine.answers)
    }
  }

  var all = Logbooks { ..stored, before_buoy: stored.before_buoy.with_missing(own.before_buoy) }
  for number, answers in own.with_buoy.queues {
    invariant every queue: QueueNumber {
      all.with_buoy.answers(queue)
        == if _rest.has(queue) or stored.progress(queue).rules == :before_buoy {
          stored.with_buoy.answers(queue)
        } else {
          combined(:with_buoy, stored.with_buoy.answers(queue), own.with_buoy.answers(queue))
        }
    }

    invariant every queue: QueueNumber {
      own.with_buoy.answers(queue).size > 0
        or all.before_buoy.answers(queue) == combined(
          :before_buoy,
          stored.before_buoy.answers(queue),
          own.before_buoy.answers(queue),
        )
    }

    was = stored.progress(number)
    match was.rules {
      :with_buoy => all.with_buoy.add_missing(number, :with_buoy, answers)
      :before_buoy =>
        all.before_buoy.add_missing(number, :before_buoy, until_a_delay(answers, was.answers.size))
    }
  }

  all
}

// A tab with an old page saved this queue first, so it has the old rules. Sailing and staying mean
// the same there, but a delay would commit the crew, which she never chose.
fn until_a_delay(answers: Answers, already_saved: Size) -> Answers {
  for index in already_saved..answers.size {
    if answers[index].call == :delay { return answers[..index] }
  }

  answers
}
