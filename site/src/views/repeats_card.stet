// The part of the report that unmasks the disguised repeats.
import ../rules/queue { QueueNumber }
import ../rules/report { Change, Repeat, repeats }
import ../rules/review { Review }
import ../rules/scoring { Rules }
import ./words

table change_name(change: Change) -> Str {
  :same_call      => "Same call"
  :much_surer     => "Same call, but much surer"
  :much_less_sure => "Same call, but much less sure"
  :for_the_better => "Changed for the better"
  :for_the_worse  => "Changed for the worse"
  :no_better      => "Changed to a call that's worth the same"
}

pub view RepeatsCard(queue: QueueNumber, rules: Rules, reviews: [Review]) {
  live found = repeats(reviews)

  <section class="panel whole-row" id="repeats">
    <hgroup>
      <p class="eyebrow">"Consistency"</p>
      <h2>{finding(@found)}</h2>
      <p class="muted">
        "Some mornings come twice. The story, the clock, the job's length, the limits and the forecast's lines change, but the odds are exactly the same."
        if rules == :with_buoy { " Only your first calls are compared." }
      </p>
    </hgroup>
    if not @found.is_empty() {
      <ul>
        for repeat in @found key repeat.later.number {
          <li>
            <h3 class="change-{repeat.change().name}">{change_name(repeat.change())}</h3>
            <Showing queue={queue} review={repeat.earlier}/>
            <Showing queue={queue} review={repeat.later}/>
          </li>
        }
      </ul>
    }
  </section>
}

fn finding(found: [Repeat]) -> Text {
  if found.is_empty() { return "You haven't met a repeat yet" }
  same = found.count(repeat => repeat.change().is_same_call)
  "You made the same call on {same} of {found.size.with_noun("disguised repeat", "disguised repeats")}"
}

view Showing(queue: QueueNumber, review: Review) {
  live setting = review.morning.setting
  live limits = review.morning.briefing.job.limits

  <div class="showing">
    <a href="/queues/{queue}/mornings/{review.number}">
      "Morning {review.number}, {@setting.site}"
    </a>
    <small>"≤ {words.metres(@limits.transfer_waves)}, ≤ {words.wind_speed(@limits.wind)}"</small>
    <q>{@setting.remark.words}</q>
    <strong>"{words.call_verb(review.answer.call)}, {review.answer.confidence}% sure"</strong>
  </div>
}
