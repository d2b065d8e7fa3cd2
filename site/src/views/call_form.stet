// Where she makes each call and says how sure she is.
import icons { Icon }
import ../desk/desk
import ../rules/briefing { run_count }
import ../rules/buoy { Half, half_size }
import ../rules/logbook { Answer, Confidence, SecondAnswer }
import ../rules/queue { QueueNumber }
import ../rules/scoring {
  Call, Grade, Rules, runs_to_wait, failed_trip_cost, runs_to_delay_blind, runs_to_sail,
}
import ../rules/second_call { SecondCall, SecondGrade, runs_to_go, stand_down_cost }
import ../rules/setting { Setting }
import ../rules/trip { Departure }
import ./words

const confidences: List<Confidence> = [0, 10, 20, 30, 40, 50, 60, 70, 80, 90, 100]

// Whatever chance the forecast gives her call, she can come close enough not to be faulted for it.
claim every grade: Grade {
  any percent in confidences { -5 <= percent - grade.chance() <= 5 }
}

claim every grade: SecondGrade { confidences.has(grade.chance()) }

pub view CallForm(
  queue: QueueNumber,
  rules: Rules,
  index: Int,
  setting: Setting,
  on.consider: Call,
  on.answer,
) {
  var call: Call? = none
  var confidence: Confidence? = none

  fn filled_in() -> Answer? { Answer { call: try @call, confidence: try @confidence } }

  fn submit() {
    given = filled_in() else return
    desk.answer(queue, index, given)
    on.answer()
  }

  <form class="panel" on.submit={submit()}>
    <blockquote>"“{setting.remark.words}”" <small>{setting.remark.speaker}</small></blockquote>
    <CallFields
      legend="Your call"
      choices={first_choices(rules, setting)}
      hint={rule_of_thumb(rules)}
      question={question(@call, setting)}
      can_be_best_at_evens={@call == :stay or (@call == :delay and rules == :with_buoy)}
      call={edit @call}
      confidence={edit @confidence}
      on.choose={on.consider(value)}
    />
  </form>
}

// Of the weather, this is given only the half that the buoy reported.
pub view SecondCallForm(queue: QueueNumber, index: Int, setting: Setting, half: Half, on.answer) {
  var call: SecondCall? = none
  var confidence: Confidence? = none

  fn filled_in() -> SecondAnswer? {
    SecondAnswer { call: try @call, confidence: try @confidence }
  }

  fn submit() {
    given = filled_in() else return
    desk.answer_again(queue, index, given)
    on.answer()
  }

  <form class="panel" id="buoy" tabindex="-1" aria-labelledby="buoy-report" on.submit={submit()}>
    <hgroup>
      <p class="eyebrow">"You delayed to {setting.clock(Departure.late.hour)}"</p>
      <h2 id="buoy-report">"The buoy reports the {half.name} half"</h2>
    </hgroup>
    <CallFields
      legend="Your second call"
      choices={second_choices(setting)}
      hint="Going pays if {runs_to_go} of the {half_size} runs left work."
      question={second_question(@call, setting)}
      call={edit @call}
      confidence={edit @confidence}
    />
  </form>
}

// One call that a form offers. It has the icon of the first call that it's most like.
data Choice<C> { call: C, name: Text, stakes: Text, icon: Call }

// The body of either form, where C is its kind of call.
view CallFields<C: Equal + Copy + Owned>(
  legend: Str,
  choices: [Choice<C>],
  hint: Str,
  question: Str,
  edit call: C?,
  edit confidence: Confidence?,
  can_be_best_at_evens: Bool = false,
  on.choose: C,
) {
  // A confidence is about one call, so it doesn't carry over to another.
  fn choose(chosen: C) {
    if @call != chosen { @confidence = none }
    @call = chosen
    on.choose(chosen)
  }

  <fieldset class="calls">
    <legend class="sr-only">{legend}</legend>
    for index, choice in choices key index {
      <label class="choice call">
        <input
          type="radio"
          name="call"
          aria-label={choice.name}
          checked={@call == choice.call}
          on.change={choose(choice.call)}
        />
        <CallIcon call={choice.icon}/>
        <span><strong>{choice.name}</strong><small>{choice.stakes}</small></span>
      </label>
    }
    <p class="hint">{hint}</p>
  </fieldset>
  <fieldset class="confidences" disabled={@call is none}>
    <legend>{question}</legend>
    if can_be_best_at_evens {
      <p class="hint evens">"This can be the best call even at 50%."</p>
    }
    for percent in confidences {
      <label class="choice confidence">
        <input
          type="radio"
          name="confidence"
          checked={@confidence == percent}
          on.change={@confidence = percent}
        />
        "{percent}%"
      </label>
    }
  </fieldset>
  <button class="primary" disabled={@call is none or @confidence is none}>"Make the call"</button>
  <p class="sealed">
    <Icon name={icons.lock}/>"The weather is already sealed, and a call is final."
  </p>
}

view CallIcon(call: Call) {
  match call {
    :sail => <Icon name={icons.ship}/>
    :delay => <Icon name={icons.clock}/>
    :stay => <Icon name={icons.anchor}/>
  }
}

fn first_choices(rules: Rules, setting: Setting) -> List<Choice<Call>> {
  Call.all.map(call => Choice {
    call,
    name: words.call_name(call, setting),
    stakes: if call.waits_for_buoy(rules) { waiting_stakes() } else { stakes(call) },
    icon: call,
  })
}

fn stakes(call: Call) -> Text {
  if call == :stay { return "0 points, whatever the weather" }
  "{words.signed(call.reward)} if it's workable, {words.signed(-failed_trip_cost)} if not"
}

fn waiting_stakes() -> Text {
  "Hear the buoy, then go for {words.signed(Call.delay.reward)} or {words.signed(-failed_trip_cost)}, "
    + "or stand down for {words.signed(-stand_down_cost)}"
}

fn rule_of_thumb(rules: Rules) -> Text {
  "Sailing pays if {runs_to_sail} of the {run_count} runs work. " + match rules {
    :before_buoy => "A delay needs {runs_to_delay_blind}."
    :with_buoy => "A delay needs {runs_to_wait} of the {half_size} in at least one half."
  }
}

fn question(call: Call?, setting: Setting) -> Text {
  chosen = call else return "Choose a call, then say how sure you are."
  departure = chosen.departure else return "How sure are you that neither trip works?"
  "How sure are you that the {setting.clock(departure.hour)} trip works?"
}

fn second_choices(setting: Setting) -> List<Choice<SecondCall>> {
  SecondCall.all.map(call => Choice {
    call,
    name: words.second_call_name(call, setting),
    stakes: second_stakes(call),
    icon: if call == :go { :sail } else { :stay },
  })
}

fn second_stakes(call: SecondCall) -> Text {
  if call == :go { return stakes(:delay) }
  "{words.signed(-stand_down_cost)} points, whatever the weather"
}

fn second_question(call: SecondCall?, setting: Setting) -> Text {
  chosen = call else return "Make your second call, then say how sure you are."
  if chosen == :go { return question(:delay, setting) }
  "How sure are you that the {setting.clock(Departure.late.hour)} trip would fail?"
}
