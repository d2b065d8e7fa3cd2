// What she's told after a call: first how good it was on the forecast, then what the weather did.
import ../rules/briefing { run_count }
import ../rules/review { Review }
import ../rules/scoring { Call }
import ../rules/weather { last_hour }
import ./story
import ./voyage
import ./words

// The outcome waits until the day has been played back to its end.
pub view Debrief(review: Review, hour: F64, on.skip, children: view()) {
  live is_evening = hour >= voyage.end_of_day

  <section class="panel debrief" id="debrief" tabindex="-1" aria-label="Debrief">
    <Judgment review={review}/>
    <div class="part" role="status">
      if @is_evening {
        <Outcome review={review}/>
      } else {
        <Instruments review={review} hour={hour}/>
      }
    </div>
    if @is_evening {
      children()
    } else {
      <button on.click={on.skip()}>"Skip to the evening"</button>
    }
  </section>
}

// A screen reader would be drowned by these, and hears the outcome instead.
view Instruments(review: Review, hour: F64) {
  live whole_hour = hour.floor().to_int_clamped(0, last_hour)
  live weather = review.weather()

  <div class="part" aria-hidden="true">
    <p class="eyebrow">"What the weather is doing"</p>
    <dl class="sum instruments">
      <div class="total"><dt>"Time"</dt><dd>{review.morning.setting.clock(@whole_hour)}</dd></div>
      <div><dt>"Waves"</dt><dd>{words.metres(@weather.waves[@whole_hour])}</dd></div>
      <div><dt>"Wind"</dt><dd>{words.wind_speed(@weather.wind[@whole_hour])}</dd></div>
    </dl>
  </div>
}

view Judgment(review: Review) {
  <div class="part">
    <hgroup>
      <p class="eyebrow">"On the forecast"</p>
      <h2 class="grade" class.is-sound={review.grade.is_sound()}>{story.judgment(review)}</h2>
    </hgroup>
    <p class="headings" aria-hidden="true">
      <span>"Runs it comes off in"</span><span>"Average points"</span>
    </p>
    <ul>
      for call in Call.all { <Alternative review={review} call={call}/> }
    </ul>
    <p class="sureness">
      "You were {review.answer.confidence}% sure, and the forecast gave it {review.grade.chance()}%."
    </p>
  </div>
}

view Alternative(review: Review, call: Call) {
  live support = call.support(review.morning.briefing)
  live worth = call.worth(review.morning.briefing, review.rules)

  <li class.is-chosen={call == review.answer.call}>
    <span class="label">
      {words.call_name(call, review.morning.setting)}
      if call == review.answer.call { " " <span class="badge primary">"Yours"</span> }
      if @worth == review.grade.best_worth { " " <span class="badge success">"Best"</span> }
    </span>
    <span class="pips" aria-hidden="true">
      for run in 0..run_count { <i class.is-lit={run < @support}></i> }
    </span>
    <span class="support">"{@support} of {run_count}"</span>
    <span class="worth">{words.signed(@worth)}</span>
  </li>
}

view Outcome(review: Review) {
  live verdict = review.verdict()

  <hgroup>
    <p class="eyebrow">"What the weather did"</p>
    <h2 class="verdict verdict-{@verdict.name}">{story.verdict_name(@verdict)}</h2>
  </hgroup>
  <p>
    <span>{story.what_happened(review)}</span>
    if review.answer.call == :stay { <span class="muted">" Staying scores 0 either way."</span> }
  </p>
  <PointsSum judgment={review.judgment()} luck={review.luck()}/>
}

pub view PointsSum(judgment: Int, luck: Int) {
  <dl class="sum">
    <div><dt>"Judgment"</dt><dd>{words.signed(judgment)}</dd></div>
    <div class="luck"><dt>"Luck"</dt><dd>{words.signed(luck)}</dd></div>
    <div class="total"><dt>"Points"</dt><dd>{words.signed(judgment + luck)}</dd></div>
  </dl>
}
