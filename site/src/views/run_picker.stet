// Picks out one run on both charts, and gives its worst readings as numbers.
import ../rules/briefing { Briefing, RunIndex }
import ../rules/peaks { peaks }
import ../rules/trip { Departure }
import ./words

pub view RunPicker(
  briefing: Briefing,
  departure: Departure,
  faded: [RunIndex],
  actual_run: RunIndex?,
  edit traced: RunIndex?,
) {
  <div class="picker">
    <div
      class="runs"
      role="radiogroup"
      aria-label="Run to trace"
      on.keydown.escape={@traced = none}
    >
      <span class="caption" aria-hidden="true">"Run"</span>
      for index, run in briefing.runs key index {
        is_faded = faded.has(RunIndex(index))
        outcome = if briefing.job.is_workable(departure, run) { "works" } else { "fails" }
        <label
          class="choice"
          class.is-faded={is_faded}
          class.is-actual={actual_run == index}
          data-outcome={if actual_run is not none { outcome }}
          on.pointerenter={@traced = index}
        >
          <input
            type="radio"
            name="run"
            aria-label={
              if actual_run is none { "Run {index + 1}" } else { "Run {index + 1} {outcome}" }
            }
            aria-description={if is_faded { "In the other half" }}
            checked={@traced == index}
            on.change={@traced = index}
          />
          "{index + 1}"
        </label>
      }
    </div>
    <p class="readout" aria-live="polite">
      if @traced is some(index) {
        {readout(briefing, departure, index)}
      } else if actual_run is some(index) {
        "Run {index + 1}, in yellow, is what happened. Green runs work for this trip, and red ones fail."
      } else if not faded.is_empty() {
        "Pick a line or a number to follow it on both charts."
      } else {
        "One of these runs is today's weather. Pick a line or a number to follow it on both charts."
      }
    </p>
    <p class="keys">"The arrow keys pick a run, and Escape lets it go."</p>
  </div>
}

fn readout(briefing: Briefing, departure: Departure, index: RunIndex) -> Text {
  worst = peaks(briefing.job, departure, briefing.runs[index])
  "Run {index + 1} peaks at {words.metres(worst.transfer_waves)} in the transfers, "
    + "{words.metres(worst.boat_waves)} for the boat and {words.wind_speed(worst.wind)} at the turbine."
}
