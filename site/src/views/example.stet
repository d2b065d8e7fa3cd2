// A forecast from outside any queue, to show how one is read.
import random
import ../rules/briefing { Briefing, RunIndex, run_count }
import ../rules/forecaster { Recipe, make_day }
import ../rules/scoring
import ../rules/setting { setting_for }
import ./forecast { Timeline }
import ./plot { Plot }
import ./run_picker { RunPicker }
import ./voyage { end_of_day }

const actual_run = 4

fn example_briefing() -> Briefing {
  var rng = random.new(24)
  make_day(
    Recipe { pattern: :building, departure: :early, workable: 16, is_short_shift: false },
    edit rng,
  ).briefing
}

pub view Example() {
  live briefing = example_briefing()
  live workable = @briefing.workable_runs(:early)
  var traced: RunIndex? = none

  <div class="example" on.mouseleave={@traced = none}>
    <div class="chart">
      <Timeline job={@briefing.job} setting={setting_for(0, :building)} departure={:early}/>
      <Plot
        quantity={:waves}
        briefing={@briefing}
        departure={:early}
        faded={[]}
        actual_run={actual_run}
        hour={end_of_day}
        traced={edit @traced}
      />
    </div>
    <RunPicker
      briefing={@briefing}
      departure={:early}
      faded={[]}
      actual_run={actual_run}
      traced={edit @traced}
    />
    <p>
      "The sea builds, and {run_count - @workable} of the {run_count} runs go over a limit before the crew is home. "
      "The other {@workable} make it worth sailing, whichever one turns out to be true."
    </p>
  </div>
}

expect scoring.best_call(example_briefing(), :with_buoy) == :sail
