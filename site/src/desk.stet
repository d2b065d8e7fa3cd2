// What the page remembers. Other files can change it only by `answer`.
import storage
import ./rules/logbook { Answer, Answers, Logbook }
import ./rules/queue { QueueNumber }

live saved = storage.slot("logbook", Logbook())

pub fn answers(queue: QueueNumber) -> Answers { @saved.value.answers(queue) }

// If another tab has answered this morning first, that answer stands, and is the one that's shown.
pub fn answer(queue: QueueNumber, index: Int, given: Answer) {
  _ = @saved.change(logbook => logbook.record(queue, index, given))
}
