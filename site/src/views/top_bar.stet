// The bar along the top of every screen.
import ../desk/desk
import ../rules/queue { QueueNumber, queue_length }
import ../rules/review { Review }
import ../rules/scoring { Rules }
import ./guide { Guide }

// `rules` are those of the queue that's showing.
pub view TopBar(rules: Rules = :with_buoy, children: view()) {
  var shows_guide = false

  <header class="top-bar">
    <a class="name" href="/"><img src="/icon.svg" alt=""/>"Sail or Stay Ashore"</a>
    children()
    <button class="plain" on.click={@shows_guide = true}>"The rules"</button>
  </header>
  if desk.has_lost_answers {
    <p class="alert warning" role="alert">
      "Some of your saved answers couldn't be read, so their queues start again."
    </p>
  }
  if rules == :before_buoy {
    <p class="alert" id="old-rules">
      "You began this queue before the buoy, so it keeps the old rules: a delay commits the crew, with no second call."
    </p>
  }
  if @shows_guide { <Guide rules={rules} on.close={@shows_guide = false}/> }
}

// The mornings are marked by judgment alone, so they don't give away a day that's still playing.
// `current` is none on the report.
pub view QueueLinks(queue: QueueNumber, reviews: [Review], current: Int?) {
  <nav aria-label="Queue {queue}">
    for number in 1..=queue_length {
      if number <= reviews.size + 1 {
        grade = if number <= reviews.size { grade_word(reviews[number - 1]) } else { "unanswered" }
        <a
          class="morning"
          href="/queues/{queue}/mornings/{number}"
          data-grade={grade}
          aria-label="Morning {number}, {grade}"
          aria-current={if current == number { "page" }}
        >
          {number}
        </a>
      } else {
        <span class="morning" aria-hidden="true">{number}</span>
      }
    }
    <a class="report" href="/queues/{queue}/report" aria-current={if current is none { "page" }}>
      "Report"
    </a>
  </nav>
}

fn grade_word(review: Review) -> Text {
  if review.is_sound() { "sound" } else { "weak" }
}
