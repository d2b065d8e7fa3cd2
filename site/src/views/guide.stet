// The rules, in a dialog so that a half-made call isn't lost by looking them up.
import widgets/dialog
import ../rules/briefing { run_count }
import ../rules/scoring { Rules, runs_to_delay_blind, runs_to_sail, runs_to_wait }
import ../rules/second_call { runs_to_go }

pub view Guide(rules: Rules, on.close) {
  live has_buoy = rules == :with_buoy

  <dialog.Dialog class="guide" aria-label="The rules" on.close={on.close()}>
    <h2 tabindex="-1" autofocus>"The rules"</h2>
    <h3>"A workable day"</h3>
    <p>
      "The boat goes out, the technicians transfer up to the turbine, do the job and transfer down, and the boat comes home. "
      "The waves must be within the boat's limit all the way, and within a lower one for both transfers. "
      "The wind must be within its limit from the first transfer to the second, and the crew must be home in time. "
      "Touching a limit is allowed."
    </p>
    <h3>"The weather"</h3>
    <p>
      "The forecast has 20 runs. One of them was drawn to be the actual weather when the queue was dealt, and each is as likely as any other. "
      if not @has_buoy {
        "A delay brings no fresh forecast. It commits the crew to leaving three hours later."
      }
    </p>
    if @has_buoy {
      <h3>"The buoy"</h3>
      <p>
        "A delay waits three hours. The ten runs with the lowest waves at that hour are the calmer half, with a tie going to the lower number, and the rest are the rougher half. "
        "The buoy reports which half the weather is in, and you make a second call, to go or to stand down. Both calls are final."
      </p>
    }
    <h3>"Points"</h3>
    <p>
      "A workable trip earns 100, or 80 after a delay. A trip that fails costs 200, and staying ashore scores 0. "
      if @has_buoy { "Standing down costs 20. " }
      <strong>
        "So sailing beats staying if it works in {runs_to_sail} of the {run_count} runs, and a delay needs "
        if @has_buoy {
          "{runs_to_wait} of the 10 in at least one half. After the buoy's report, going needs {runs_to_go} of the 10 left."
        } else {
          "{runs_to_delay_blind}."
        }
      </strong>
    </p>
    <h3>"Judgment and luck"</h3>
    <p>
      "Judgment is what your call scores on average over all 20 runs, and luck is the rest. "
      "A call is sound if its judgment is within 15 points of the best call's. What your colleagues say never counts."
    </p>
    if @has_buoy {
      <p>
        "A second call is judged on the ten runs left, and only the better one is sound. A delay's judgment is the average of the two halves' better second calls. "
        "A delayed morning's is the delay's, less what your second call gave up, and the morning is sound only if both calls are."
      </p>
    }
    <h3>"Confidence"</h3>
    <p>
      "Say how likely your call is to come off. A trip comes off if it's workable, and staying comes off if neither trip is. "
      if @has_buoy {
        "A delay comes off if the late trip is workable, and standing down if it isn't. "
      }
      "It doesn't change your points. The report compares it with the share of runs in which your call comes off."
      if @has_buoy { " For a second call, that's of the ten runs left." }
    </p>
    <button class="primary" on.click={on.close()}>"Back to it"</button>
  </dialog.Dialog>
}
