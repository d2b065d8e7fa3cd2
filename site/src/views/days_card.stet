// The part of the report about working days that were used and missed.
import ../rules/queue { QueueNumber }
import ../rules/report { DayUse, day_use }
import ../rules/review { Review }

table use_name(day: DayUse) -> Str {
  :worked               => "Job done"
  :missed_on_weak_call  => "Missed by a weak call"
  :missed_on_sound_call => "Missed by a sound call"
  :not_workable         => "Not workable"
}

pub view DaysCard(queue: QueueNumber, reviews: [Review]) {
  live failed_trips =
    reviews.count(review => review.departure() is not none and not review.came_off())

  <section class="panel" id="days">
    <hgroup>
      <p class="eyebrow">"Missed working days"</p>
      <h2>{finding(reviews)}</h2>
    </hgroup>
    <div class="calendar">
      for review in reviews key review.number {
        day = day_use(review)
        <a
          class="day-{day.name}"
          href="/queues/{queue}/mornings/{review.number}"
          aria-label="Morning {review.number}: {use_name(day)}"
        >
          {review.number}
        </a>
      }
    </div>
    <dl class="figures">
      for day in DayUse.all {
        <div>
          <dt><i class="day-{day.name}"></i>{use_name(day)}</dt>
          <dd>{reviews.count(review => day_use(review) == day)}</dd>
        </div>
      }
    </dl>
    <p class="muted">
      "A day is missed if a trip would have worked and the job wasn't done. Even the best calls miss some. "
      "You sent the crew on {@failed_trips.with_noun("trip", "trips")} that failed."
    </p>
  </section>
}

fn finding(reviews: [Review]) -> Text {
  workable = reviews.count(review => day_use(review) != :not_workable)
  if workable == 0 { return "No day has been workable yet" }
  missed = reviews.count(review => review.is_missed_day())
  "You missed {missed} of {workable.with_noun("workable day", "workable days")}"
}
