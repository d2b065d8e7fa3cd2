// What she's told after her calls: first how good each was on what she knew, then what the weather
// did.
import ../rules/briefing { run_count }
import ../rules/buoy { half_size }
import ../rules/queue { Morning }
import ../rules/review { Review, Second }
import ../rules/scoring { Call }
import ../rules/second_call { SecondCall, stand_down_cost }
import ../rules/weather { last_hour }
import ./story
import ./voyage
import ./words

// The outcome waits until the day has been played back to its end.
pub view Debrief(review: Review, hour: F64, on.skip, children: view()) {
  live is_evening = hour >= voyage.end_of_day
  live first = judge_first(review)
  live second = review.second.map(made => judge_second(review.morning, made))

  <section class="panel debrief" id="debrief" tabindex="-1" aria-label="Debrief">
    <Judgment judged={@first}/>
    if @second is some(second) { <Judgment judged={second} is_second/> }
    <div class="part" role="status">
      if @is_evening {
        <Outcome review={review}/>
      } else {
        <Instruments review={review} hour={hour}/>
      }
    </div>
    if @is_evening {
      children()
    } else {
      <button on.click={on.skip()}>"Skip to the evening"</button>
    }
  </section>
}

// A screen reader would be drowned by these, and hears the outcome instead.
view Instruments(review: Review, hour: F64) {
  live whole_hour = hour.floor().to_int_clamped(0, last_hour)
  live weather = review.weather()

  <div class="part" aria-hidden="true">
    <p class="eyebrow">"What the weather is doing"</p>
    <dl class="sum instruments">
      <div class="total"><dt>"Time"</dt><dd>{review.morning.setting.clock(@whole_hour)}</dd></div>
      <div><dt>"Waves"</dt><dd>{words.metres(@weather.waves[@whole_hour])}</dd></div>
      <div><dt>"Wind"</dt><dd>{words.wind_speed(@weather.wind[@whole_hour])}</dd></div>
    </dl>
  </div>
}

// One of her calls, set against the others that she could have made, over `runs` runs.
data Judged {
  basis: Text,
  points_given_up: Int,
  is_sound: Bool,
  runs: Int,
  alternatives: List<Alternative>,
  best_worth: Int,
  halves: Text? = none,
  sureness: Text,
}

data Alternative { name: Text, support: Int, worth: Int, is_chosen: Bool }

fn judge_first(review: Review) -> Judged {
  (morning, answer, grade) = (review.morning, review.answer, review.grade)
  Judged {
    basis: "On the forecast",
    points_given_up: grade.points_given_up(),
    is_sound: grade.is_sound(),
    runs: run_count,
    alternatives: Call.all.map(call => Alternative {
      name: words.call_name(call, morning.setting),
      support: call.support(morning.briefing),
      worth: call.worth(morning.briefing, review.rules),
      is_chosen: call == answer.call,
    }),
    best_worth: grade.best_worth,
    halves: if review.rules == :with_buoy { story.halves(morning) } else { none },
    sureness: "You were {answer.confidence}% sure, and the forecast gave it {grade.chance()}%.",
  }
}

fn judge_second(morning: Morning, second: Second) -> Judged {
  Second { half, confidence, grade, .. } = second
  Judged {
    basis: "On the buoy's report of the {half.name} half",
    points_given_up: grade.points_given_up(),
    is_sound: grade.is_sound(),
    runs: half_size,
    alternatives: SecondCall.all.map(call => Alternative {
      name: words.second_call_name(call, morning.setting),
      support: call.support(morning.briefing, half),
      worth: call.worth(morning.briefing, half),
      is_chosen: call == second.call,
    }),
    best_worth: grade.best_worth,
    sureness: "You were {confidence}% sure, and the ten runs left gave it {grade.chance()}%.",
  }
}

view Judgment(judged: Judged, is_second: Bool = false) {
  <div class="part" class.second={is_second}>
    <hgroup>
      <p class="eyebrow">{judged.basis}</p>
      <h2 class="grade" class.is-sound={judged.is_sound}>
        {story.judgment(judged.points_given_up, judged.is_sound)}
      </h2>
    </hgroup>
    <p class="headings" aria-hidden="true">
      <span>"Runs it comes off in"</span><span>"Average points"</span>
    </p>
    <ul>
      for index, call in judged.alternatives key index {
        <li class.is-chosen={call.is_chosen}>
          <span class="label">
            {call.name}
            if call.is_chosen { " " <span class="badge primary">"Yours"</span> }
            if call.worth == judged.best_worth { " " <span class="badge success">"Best"</span> }
          </span>
          <span class="pips" aria-hidden="true">
            for run in 0..judged.runs { <i class.is-lit={run < call.support}></i> }
          </span>
          <span class="support">"{call.support} of {judged.runs}"</span>
          <span class="worth">{words.signed(call.worth)}</span>
        </li>
      }
    </ul>
    if judged.halves is some(halves) { <p class="halves muted">{halves}</p> }
    <p class="sureness">{judged.sureness}</p>
  </div>
}

view Outcome(review: Review) {
  live verdict = review.verdict()

  <hgroup>
    <p class="eyebrow">"What the weather did"</p>
    <h2 class="verdict verdict-{@verdict.name}">{story.verdict_name(@verdict)}</h2>
  </hgroup>
  <p>
    <span>{story.what_happened(review)}</span>
    if review.answer.call == :stay { <span class="muted">" Staying scores 0 either way."</span> }
    if review.has_stood_down() {
      <span class="muted">
        " Standing down scores {words.signed(-stand_down_cost)} either way."
        if review.luck() != 0 { " The luck was in the buoy's report." }
      </span>
    }
  </p>
  <PointsSum judgment={review.judgment()} luck={review.luck()}/>
}

pub view PointsSum(judgment: Int, luck: Int) {
  <dl class="sum">
    <div><dt>"Judgment"</dt><dd>{words.signed(judgment)}</dd></div>
    <div class="luck"><dt>"Luck"</dt><dd>{words.signed(luck)}</dd></div>
    <div class="total"><dt>"Points"</dt><dd>{words.signed(judgment + luck)}</dd></div>
  </dl>
}
