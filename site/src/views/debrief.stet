// What she's told after her calls: first how good each was on what she knew, then what the weather
// did.
import ../rules/briefing { run_count }
import ../rules/buoy { half_size }
import ../rules/queue { Morning }
import ../rules/review { Review, Second }
import ../rules/scoring { Call }
import ../rules/second_call { SecondCall, stand_down_cost }
import ../rules/weather { last_hour }
import ./story
import ./voyage
import ./words

// The outcome waits until the day has been played back to its end.
pub view Debrief(review: Review, hour: F64, on.skip, children: view()) {
  live is_evening = hour >= voyage.end_of_day

  <section class="panel debrief" id="debrief" tabindex="-1" aria-label="Debrief">
    <Judgment review={review}/>
    if review.second is some(second) {
      <SecondJudgment morning={review.morning} second={second}/>
    }
    <div class="part" role="status">
      if @is_evening {
        <Outcome review={review}/>
      } else {
        <Instruments review={review} hour={hour}/>
      }
    </div>
    if @is_evening {
      children()
    } else {
      <button on.click={on.skip()}>"Skip to the evening"</button>
    }
  </section>
}

// A screen reader would be drowned by these, and hears the outcome instead.
view Instruments(review: Review, hour: F64) {
  live whole_hour = hour.floor().to_int_clamped(0, last_hour)
  live weather = review.weather()

  <div class="part" aria-hidden="true">
    <p class="eyebrow">"What the weather is doing"</p>
    <dl class="sum instruments">
      <div class="total"><dt>"Time"</dt><dd>{review.morning.setting.clock(@whole_hour)}</dd></div>
      <div><dt>"Waves"</dt><dd>{words.metres(@weather.waves[@whole_hour])}</dd></div>
      <div><dt>"Wind"</dt><dd>{words.wind_speed(@weather.wind[@whole_hour])}</dd></div>
    </dl>
  </div>
}

view Judgment(review: Review) {
  live grade = review.grade
  live briefing = review.morning.briefing

  <div class="part">
    <Heading
      basis="On the forecast"
      points_given_up={@grade.points_given_up()}
      is_sound={@grade.is_sound()}
    />
    <ul>
      for call in Call.all {
        <Alternative
          name={words.call_name(call, review.morning.setting)}
          support={call.support(@briefing)}
          runs={run_count}
          worth={call.worth(@briefing, review.rules)}
          best_worth={@grade.best_worth}
          is_chosen={call == review.answer.call}
        />
      }
    </ul>
    if review.rules == :with_buoy { <p class="halves muted">{story.halves(review.morning)}</p> }
    <p class="sureness">
      "You were {review.answer.confidence}% sure, and the forecast gave it {@grade.chance()}%."
    </p>
  </div>
}

view SecondJudgment(morning: Morning, second: Second) {
  live grade = second.grade

  <div class="part second">
    <Heading
      basis="On the buoy's report of the {second.half.name} half"
      points_given_up={@grade.points_given_up()}
      is_sound={@grade.is_sound()}
    />
    <ul>
      for call in SecondCall.all {
        <Alternative
          name={words.second_call_name(call, morning.setting)}
          support={call.support(morning.briefing, second.half)}
          runs={half_size}
          worth={call.worth(morning.briefing, second.half)}
          best_worth={@grade.best_worth}
          is_chosen={call == second.call}
        />
      }
    </ul>
    <p class="sureness">
      "You were {second.confidence}% sure, and the ten runs left gave it {@grade.chance()}%."
    </p>
  </div>
}

view Heading(basis: Str, points_given_up: Int, is_sound: Bool) {
  <hgroup>
    <p class="eyebrow">{basis}</p>
    <h2 class="grade" class.is-sound={is_sound}>{story.judgment(points_given_up, is_sound)}</h2>
  </hgroup>
  <p class="headings" aria-hidden="true">
    <span>"Runs it comes off in"</span><span>"Average points"</span>
  </p>
}

view Alternative(name: Str, support: Int, runs: Int, worth: Int, best_worth: Int, is_chosen: Bool) {
  <li class.is-chosen={is_chosen}>
    <span class="label">
      {name}
      if is_chosen { " " <span class="badge primary">"Yours"</span> }
      if worth == best_worth { " " <span class="badge success">"Best"</span> }
    </span>
    <span class="pips" aria-hidden="true">
      for run in 0..runs { <i class.is-lit={run < support}></i> }
    </span>
    <span class="support">"{support} of {runs}"</span>
    <span class="worth">{words.signed(worth)}</span>
  </li>
}

view Outcome(review: Review) {
  live verdict = review.verdict()

  <hgroup>
    <p class="eyebrow">"What the weather did"</p>
    <h2 class="verdict verdict-{@verdict.name}">{story.verdict_name(@verdict)}</h2>
  </hgroup>
  <p>
    <span>{story.what_happened(review)}</span>
    if review.answer.call == :stay { <span class="muted">" Staying scores 0 either way."</span> }
    if review.has_stood_down() {
      <span class="muted">
        " Standing down scores {words.signed(-stand_down_cost)} either way."
        if review.luck() != 0 { " The luck was in the buoy's report." }
      </span>
    }
  </p>
  <PointsSum judgment={review.judgment()} luck={review.luck()}/>
}

pub view PointsSum(judgment: Int, luck: Int) {
  <dl class="sum">
    <div><dt>"Judgment"</dt><dd>{words.signed(judgment)}</dd></div>
    <div class="luck"><dt>"Luck"</dt><dd>{words.signed(luck)}</dd></div>
    <div class="total"><dt>"Points"</dt><dd>{words.signed(judgment + luck)}</dd></div>
  </dl>
}
