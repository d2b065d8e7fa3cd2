// Where she makes her call and says how sure she is.
import icons { Icon }
import ../desk
import ../rules/briefing { run_count }
import ../rules/logbook { Answer, Confidence }
import ../rules/queue { QueueNumber }
import ../rules/scoring { Call, Grade, failed_trip_cost, runs_to_delay_blind, runs_to_sail }
import ../rules/setting { Setting }
import ./words

const confidences: List<Confidence> = [0, 10, 20, 30, 40, 50, 60, 70, 80, 90, 100]

// Whatever chance the forecast gives her call, she can come close enough not to be faulted for it.
claim every grade: Grade {
  any percent in confidences { -5 <= percent - grade.chance() <= 5 }
}

pub view CallForm(queue: QueueNumber, index: Int, setting: Setting, on.consider: Call, on.answer) {
  var call: Call? = none
  var confidence: Confidence? = none

  // A confidence is about one call, so it doesn't carry over to another.
  fn choose(chosen: Call) {
    if @call != chosen { @confidence = none }
    @call = chosen
    on.consider(chosen)
  }

  fn filled_in() -> Answer? { Answer { call: try @call, confidence: try @confidence } }

  fn submit() {
    given = filled_in() else return
    desk.answer(queue, index, given)
    on.answer()
  }

  <form class="panel" on.submit={submit()}>
    <blockquote>"“{setting.remark.words}”" <small>{setting.remark.speaker}</small></blockquote>
    <fieldset class="calls">
      <legend class="sr-only">"Your call"</legend>
      for option in Call.all {
        <label class="choice call">
          <input
            type="radio"
            name="call"
            aria-label={words.call_name(option, setting)}
            checked={@call == option}
            on.change={choose(option)}
          />
          <CallIcon call={option}/>
          <span>
            <strong>{words.call_name(option, setting)}</strong><small>{stakes(option)}</small>
          </span>
        </label>
      }
      <p class="hint">
        "Sailing pays if {runs_to_sail} of the {run_count} runs work. A delay needs {runs_to_delay_blind}."
      </p>
    </fieldset>
    <fieldset class="confidences" disabled={@call is none}>
      <legend>{question(@call, setting)}</legend>
      for percent in confidences {
        <label class="choice confidence">
          <input
            type="radio"
            name="confidence"
            checked={@confidence == percent}
            on.change={@confidence = percent}
          />
          "{percent}%"
        </label>
      }
    </fieldset>
    <button class="primary" disabled={@call is none or @confidence is none}>"Make the call"</button>
    <p class="sealed">
      <Icon name={icons.lock}/>"The weather is already sealed, and a call is final."
    </p>
  </form>
}

view CallIcon(call: Call) {
  match call {
    :sail => <Icon name={icons.ship}/>
    :delay => <Icon name={icons.clock}/>
    :stay => <Icon name={icons.anchor}/>
  }
}

fn stakes(call: Call) -> Text {
  if call == :stay { return "0 points, whatever the weather" }
  "{words.signed(call.reward)} if it's workable, {words.signed(-failed_trip_cost)} if not"
}

fn question(call: Call?, setting: Setting) -> Text {
  chosen = call else return "Choose a call, then say how sure you are."
  departure = chosen.departure else return "How sure are you that neither trip works?"
  "How sure are you that the {setting.clock(departure.hour)} trip works?"
}
