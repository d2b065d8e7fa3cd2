// What she's told after a call: first how good it was on the forecast, then what the weather did.
import ../rules/briefing { run_count }
import ../rules/review { Review }
import ../rules/scoring { Call }
import ./story
import ./words

pub view Debrief(review: Review, children: view()) {
  <section class="panel debrief" id="debrief" tabindex="-1" aria-label="Debrief">
    <Judgment review={review}/>
    <div class="part" role="status"><Outcome review={review}/></div>
    children()
  </section>
}

view Judgment(review: Review) {
  <div class="part">
    <hgroup>
      <p class="eyebrow">"On the forecast"</p>
      <h2 class="grade" class.is-sound={review.grade.is_sound()}>{story.judgment(review)}</h2>
    </hgroup>
    <p class="headings" aria-hidden="true">
      <span>"Runs it comes off in"</span><span>"Average points"</span>
    </p>
    <ul>
      for call in Call.all { <Alternative review={review} call={call}/> }
    </ul>
    <p class="sureness">
      "You were {review.answer.confidence}% sure, and the forecast gave it {review.grade.chance()}%."
    </p>
  </div>
}

view Alternative(review: Review, call: Call) {
  live support = call.support(review.morning.briefing)
  live worth = call.worth(review.morning.briefing)

  <li class.is-chosen={call == review.answer.call}>
    <span class="label">
      {words.call_name(call, review.morning.setting)}
      if call == review.answer.call { " " <span class="badge primary">"Yours"</span> }
      if @worth == review.grade.best_worth { " " <span class="badge success">"Best"</span> }
    </span>
    <span class="pips" aria-hidden="true">
      for run in 0..run_count { <i class.is-lit={run < @support}></i> }
    </span>
    <span class="support">"{@support} of {run_count}"</span>
    <span class="worth">{words.signed(@worth)}</span>
  </li>
}

view Outcome(review: Review) {
  live verdict = review.verdict()

  <hgroup>
    <p class="eyebrow">"What the weather did"</p>
    <h2 class="verdict verdict-{@verdict.name}">{story.verdict_name(@verdict)}</h2>
  </hgroup>
  <p class="story">{story.what_happened(review)}</p>
  <PointsSum judgment={review.grade.worth} luck={review.luck()}/>
}

pub view PointsSum(judgment: Int, luck: Int) {
  <dl class="sum">
    <div><dt>"Judgment"</dt><dd>{words.signed(judgment)}</dd></div>
    <div class="luck"><dt>"Luck"</dt><dd>{words.signed(luck)}</dd></div>
    <div class="total"><dt>"Points"</dt><dd>{words.signed(judgment + luck)}</dd></div>
  </dl>
}
