// What the page remembers. Other files can change it only by `answer`.
import router
import storage
import ./rules/logbook { Answer, Answers, Logbook, Progress, read_logbook }
import ./rules/queue { Queue, QueueNumber, queue_length }
import ./rules/review { Review }

// Earlier versions of the page saved here. Her next answer carries these over.
live saved_earlier = storage.slot("logbook", Logbook(), from_text: read_logbook)

// Unlike the usual area, this one outlasts a browser that's killed.
live saved = storage.slot("logbook", @saved_earlier.value, from_text: read_logbook, area: :unsent)

pub live has_lost_answers = @saved.value.was_damaged
  or @saved.is_unreadable
  or (@saved.found is none and @saved_earlier.is_unreadable)

pub fn answers(queue: QueueNumber) -> Answers { @saved.value.answers(queue) }

// The screens learn the weather here, and only for the mornings that have a saved answer.
pub fn reviews(dealt: Queue) -> List<Review> {
  claim result
    == dealt.reviews(Progress { rules: :before_buoy, answers: @saved.value.answers(dealt.number) })

  dealt.reviews(Progress { rules: :before_buoy, answers: answers(dealt.number) })
}

// If another tab has answered this morning first, that answer stands, and is the one that's shown.
pub fn answer(queue: QueueNumber, index: Int, given: Answer) {
  _ = @saved.change(logbook => logbook.record(queue, :before_buoy, index, given))
}

pub live queues_begun = @saved.value.numbers()

// The newest of them that has mornings left.
pub live unfinished_queue = @queues_begun.first_where(queue => answers(queue).size < queue_length)

// Leads to the next morning that needs an answer, or to the report if there's none.
pub fn resume_address(queue: QueueNumber) -> Href {
  answered = answers(queue).size
  if answered < queue_length {
    "/queues/{queue}/mornings/{answered + 1}"
  } else {
    "/queues/{queue}/report"
  }
}

pub fn start_new_queue() {
  loop {
    queue: QueueNumber = 100_000 + Random.below(900_000)
    if answers(queue).is_empty() { return router.push(resume_address(queue)) }
  }
}
