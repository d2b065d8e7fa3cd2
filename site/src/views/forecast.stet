// The forecast, with the trip at either departure laid over it.
import widgets/tabs
import ../rules/briefing { RunIndex }
import ../rules/buoy { Half }
import ../rules/chart { Quantity }
import ../rules/queue { Morning }
import ../rules/setting { Setting }
import ../rules/trip { Departure, Job }
import ../rules/weather { last_hour }
import ./half_picker { faded_runs }
import ./plot { Plot, across }
import ./run_picker { RunPicker }
import ./voyage
import ./words

pub view Forecast(
  morning: Morning,
  half: Half?,
  actual_run: RunIndex?,
  hour: F64,
  departure: Departure,
  on.select: Departure,
  children: view(),
) {
  live faded = faded_runs(morning.briefing, half)
  var traced: RunIndex? = none

  <section class="panel" aria-label="Forecast" on.mouseleave={@traced = none}>
    <header>
      <hgroup>
        <h2>"Twenty ways the day could go"</h2>
        <p class="muted">
          "{morning.setting.outlook} A run fails in or above the red on either chart."
        </p>
      </hgroup>
      <tabs.Tabs
        id="departure"
        aria-label="Trip to show"
        items={Departure.all}
        selected={departure}
        on.select={on.select(value)}
      >
        view label(tab) { "Leaving {morning.setting.clock(tab.hour)}" }
      </tabs.Tabs>
    </header>
    <tabs.Panel id="departure">
      <div class="charts">
        <Timeline job={morning.briefing.job} setting={morning.setting} departure={departure}/>
        for quantity in Quantity.all {
          <Plot
            quantity={quantity}
            briefing={morning.briefing}
            departure={departure}
            faded={@faded}
            actual_run={actual_run}
            hour={hour}
            traced={edit @traced}
          />
        }
        <div class="hours" aria-hidden="true">
          for tick in 0..=last_hour {
            <span style.left="{across(F64(tick))}%">{morning.setting.clock(tick)}</span>
          }
        </div>
      </div>
    </tabs.Panel>
    children()
    <RunPicker
      briefing={morning.briefing}
      departure={departure}
      faded={@faded}
      actual_run={if hour >= voyage.end_of_day { actual_run } else { none }}
      traced={edit @traced}
    />
  </section>
}

pub view Timeline(job: Job, setting: Setting, departure: Departure) {
  <div class="timeline">
    for leg in job.legs(departure) key leg.stage {
      <span
        class="leg leg-{leg.stage.name}"
        style.left="{across(F64(leg.from))}%"
        style.width="{across(F64(leg.to - leg.from))}%"
      >
        {words.stage_name(leg.stage)}
        <span class="sr-only">" {setting.clock(leg.from)} to {setting.clock(leg.to)}"</span>
      </span>
    }
    <span
      class="deadline"
      class.is-missed={not job.is_home_in_time(departure)}
      style.width="{across(F64(job.limits.home_by))}%"
    >
      if not job.is_home_in_time(departure) { "This trip ends too late. " }
      "Home by {setting.clock(job.limits.home_by)}"
    </span>
  </div>
}
