// Where the links into a queue lead.
import router
import ../desk/desk
import ../rules/queue { QueueNumber, queue_length }

// The newest listed queue that has mornings left.
pub live unfinished_queue =
  desk.listed_queues.first_where(queue => desk.progress(queue).finished() < queue_length)

// Leads to the next morning that needs a call, or to the report if there's none.
pub fn resume_address(queue: QueueNumber) -> Href {
  finished = desk.progress(queue).finished()
  if finished < queue_length {
    "/queues/{queue}/mornings/{finished + 1}"
  } else {
    "/queues/{queue}/report"
  }
}

pub fn start_new_queue() {
  loop {
    queue: QueueNumber = 100_000 + Random.below(900_000)
    if desk.progress(queue).answers.is_empty() { return router.push(resume_address(queue)) }
  }
}
