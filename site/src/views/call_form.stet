// Where she makes each call and says how sure she is.
import icons { Icon }
import ../desk/desk
import ../rules/briefing { run_count }
import ../rules/buoy { Half, half_size }
import ../rules/logbook { Answer, Confidence, SecondAnswer }
import ../rules/queue { QueueNumber }
import ../rules/scoring {
  Call, Grade, Rules, runs_to_wait, failed_trip_cost, runs_to_delay_blind, runs_to_sail,
}
import ../rules/second_call { SecondCall, SecondGrade, runs_to_go, stand_down_cost }
import ../rules/setting { Setting }
import ../rules/trip { Departure }
import ./words

const confidences: List<Confidence> = [0, 10, 20, 30, 40, 50, 60, 70, 80, 90, 100]

// Whatever chance the forecast gives her call, she can come close enough not to be faulted for it.
claim every grade: Grade {
  any percent in confidences { -5 <= percent - grade.chance() <= 5 }
}

claim every grade: SecondGrade { confidences.has(grade.chance()) }

pub view CallForm(
  queue: QueueNumber,
  rules: Rules,
  index: Int,
  setting: Setting,
  on.consider: Call,
  on.answer,
) {
  var call: Call? = none
  var confidence: Confidence? = none

  // A confidence is about one call, so it doesn't carry over to another.
  fn choose(chosen: Call) {
    if @call != chosen { @confidence = none }
    @call = chosen
    on.consider(chosen)
  }

  fn filled_in() -> Answer? { Answer { call: try @call, confidence: try @confidence } }

  fn submit() {
    given = filled_in() else return
    desk.answer(queue, index, given)
    on.answer()
  }

  <form class="panel" on.submit={submit()}>
    <blockquote>"“{setting.remark.words}”" <small>{setting.remark.speaker}</small></blockquote>
    <fieldset class="calls">
      <legend class="sr-only">"Your call"</legend>
      for option in Call.all {
        <CallChoice
          name={words.call_name(option, setting)}
          stakes={if option.waits_for_buoy(rules) { waiting_stakes() } else { stakes(option) }}
          is_chosen={@call == option}
          on.choose={choose(option)}
        >
          <CallIcon call={option}/>
        </CallChoice>
      }
      <p class="hint">{rule_of_thumb(rules)}</p>
    </fieldset>
    <Sureness
      question={question(@call, setting)}
      can_be_best_at_evens={@call == :stay or (@call == :delay and rules == :with_buoy)}
      has_call={@call is not none}
      confidence={edit @confidence}
    />
  </form>
}

// Of the weather, this is given only the half that the buoy reported.
pub view SecondCallForm(queue: QueueNumber, index: Int, setting: Setting, half: Half, on.answer) {
  var call: SecondCall? = none
  var confidence: Confidence? = none

  fn choose(chosen: SecondCall) {
    if @call != chosen { @confidence = none }
    @call = chosen
  }

  fn filled_in() -> SecondAnswer? {
    SecondAnswer { call: try @call, confidence: try @confidence }
  }

  fn submit() {
    given = filled_in() else return
    desk.answer_again(queue, index, given)
    on.answer()
  }

  <form class="panel" id="buoy" tabindex="-1" aria-labelledby="buoy-report" on.submit={submit()}>
    <hgroup>
      <p class="eyebrow">"You delayed to {setting.clock(Departure.late.hour)}"</p>
      <h2 id="buoy-report">"The buoy reports the {half.name} half"</h2>
    </hgroup>
    <fieldset class="calls">
      <legend class="sr-only">"Your second call"</legend>
      for option in SecondCall.all {
        <CallChoice
          name={words.second_call_name(option, setting)}
          stakes={second_stakes(option)}
          is_chosen={@call == option}
          on.choose={choose(option)}
        >
          <CallIcon call={if option == :go { :sail } else { :stay }}/>
        </CallChoice>
      }
      <p class="hint">"Going pays if {runs_to_go} of the {half_size} runs left work."</p>
    </fieldset>
    <Sureness
      question={second_question(@call, setting)}
      has_call={@call is not none}
      confidence={edit @confidence}
    />
  </form>
}

view CallChoice(name: Str, stakes: Str, is_chosen: Bool, on.choose, children: view()) {
  <label class="choice call">
    <input type="radio" name="call" aria-label={name} checked={is_chosen} on.change={on.choose()}/>
    children()
    <span><strong>{name}</strong><small>{stakes}</small></span>
  </label>
}

// The foot of either form.
view Sureness(
  question: Str,
  has_call: Bool,
  edit confidence: Confidence?,
  can_be_best_at_evens: Bool = false,
) {
  <fieldset class="confidences" disabled={not has_call}>
    <legend>{question}</legend>
    if can_be_best_at_evens {
      <p class="hint evens">"This can be the best call even at 50%."</p>
    }
    for percent in confidences {
      <label class="choice confidence">
        <input
          type="radio"
          name="confidence"
          checked={@confidence == percent}
          on.change={@confidence = percent}
        />
        "{percent}%"
      </label>
    }
  </fieldset>
  <button class="primary" disabled={not has_call or @confidence is none}>"Make the call"</button>
  <p class="sealed">
    <Icon name={icons.lock}/>"The weather is already sealed, and a call is final."
  </p>
}

view CallIcon(call: Call) {
  match call {
    :sail => <Icon name={icons.ship}/>
    :delay => <Icon name={icons.clock}/>
    :stay => <Icon name={icons.anchor}/>
  }
}

fn stakes(call: Call) -> Text {
  if call == :stay { return "0 points, whatever the weather" }
  "{words.signed(call.reward)} if it's workable, {words.signed(-failed_trip_cost)} if not"
}

fn waiting_stakes() -> Text {
  "Hear the buoy, then go for {words.signed(Call.delay.reward)} or {words.signed(-failed_trip_cost)}, "
    + "or stand down for {words.signed(-stand_down_cost)}"
}

fn rule_of_thumb(rules: Rules) -> Text {
  "Sailing pays if {runs_to_sail} of the {run_count} runs work. " + match rules {
    :before_buoy => "A delay needs {runs_to_delay_blind}."
    :with_buoy => "A delay needs {runs_to_wait} of the {half_size} in at least one half."
  }
}

fn question(call: Call?, setting: Setting) -> Text {
  chosen = call else return "Choose a call, then say how sure you are."
  departure = chosen.departure else return "How sure are you that neither trip works?"
  "How sure are you that the {setting.clock(departure.hour)} trip works?"
}

fn second_stakes(call: SecondCall) -> Text {
  if call == :go { return stakes(:delay) }
  "{words.signed(-stand_down_cost)} points, whatever the weather"
}

fn second_question(call: SecondCall?, setting: Setting) -> Text {
  chosen = call else return "Make your second call, then say how sure you are."
  if chosen == :go { return question(:delay, setting) }
  "How sure are you that the {setting.clock(Departure.late.hour)} trip would fail?"
}
