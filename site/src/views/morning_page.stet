// The screen for one morning.
import ../desk/desk
import ../rules/buoy { Half }
import ../rules/dealer { deal }
import ../rules/queue { Morning, QueueNumber, queue_length }
import ../rules/review { Review }
import ../rules/scoring { Rules }
import ../rules/setting { Setting }
import ../rules/trip { Departure }
import ./banner { Banner }
import ./call_form { CallForm, SecondCallForm }
import ./debrief { Debrief }
import ./forecast { Forecast }
import ./half_picker { HalfPicker }
import ./layout { Layout }
import ./playback { day_playback }
import ./top_bar { QueueLinks, TopBar }
import ./words

type MorningNumber = Int where 1 <= it <= queue_length

view MorningPage(
  queue: QueueNumber,
  number: MorningNumber,
) at "/queues/{queue}/mornings/{number}" in Layout {
  live dealt = deal(queue)
  live reviews = desk.reviews(@dealt)
  live rules = desk.progress(queue).rules
  live due = @reviews.size + 1

  <title>"Morning {number} · Sail or Stay Ashore"</title>
  <TopBar rules={@rules}><QueueLinks queue={queue} reviews={@reviews} current={number}/></TopBar>
  <main class="page">
    if number == @due and desk.is_removed(queue) {
      <p class="alert" id="removed">
        "You removed this queue from the first screen. Its calls still stand, and making another puts it back."
      </p>
    }
    if number <= @due {
      <MorningBoard
        queue={queue}
        rules={@rules}
        number={number}
        morning={@dealt.morning(number - 1)}
        buoy_report={if number == @due { desk.buoy_report(@dealt) } else { none }}
        review={@reviews.get(number - 1)}
      />
    } else {
      <section class="panel empty">
        <h1>"That morning hasn't dawned yet"</h1>
        <p>"The mornings come in order."</p>
        <a class="button primary" href="/queues/{queue}/mornings/{@due}">"Go to morning {@due}"</a>
      </section>
    }
  </main>
}

// Until the morning's last call, there's no review, and so nothing here can show the weather.
// `buoy_report` is none except between a delay and the second call.
view MorningBoard(
  queue: QueueNumber,
  rules: Rules,
  number: MorningNumber,
  morning: Morning,
  buoy_report: Half?,
  review: Review?,
) {
  live graded_trip: Departure? = if buoy_report is none {
    review?.answer.call.departure
  } else {
    :late
  }

  live reported_half: Half? = if buoy_report is none { review?.second?.half } else { buoy_report }

  // These follow the call that stands and not the form, since another tab may answer first.
  live trip = following(@graded_trip)
  live half = following(@reported_half)

  live playback = day_playback()

  <Banner number={number} morning={morning} review={review} hour={@playback.hour}/>
  <div class="board">
    <JobCard morning={morning}/>
    <Forecast
      morning={morning}
      half={if rules == :with_buoy { @half.shown } else { none }}
      actual_run={review?.actual_run}
      hour={@playback.hour}
      departure={@trip.shown else :early}
      on.select={@trip.show(value)}
    >
      if rules == :with_buoy {
        <HalfPicker
          setting={morning.setting}
          is_waiting={buoy_report is not none}
          picked={@half.shown}
          on.pick={@half.show(value)}
        />
      }
    </Forecast>
    <CallPanel
      queue={queue}
      rules={rules}
      number={number}
      setting={morning.setting}
      buoy_report={buoy_report}
      review={review}
      playback={@playback}
      on.consider={@trip.show(value)}
    />
  </div>
}

// Something that she can pick to show on the charts, and that goes to whatever her calls settle.
helper following<T: Equal + Copy + Owned>(settled: T?) {
  pub var shown = settled

  task follow {
    restart on settled

    if settled is not none { @shown = settled }
  }

  pub fn show(picked: T?) { @shown = picked }
}

// The form for the call that's due, or the debrief if there's none.
view CallPanel(
  queue: QueueNumber,
  rules: Rules,
  number: MorningNumber,
  setting: Setting,
  buoy_report: Half?,
  review: Review?,
  playback: day_playback,
  on.consider: Departure,
) {
  fn show_what_follows() {
    if desk.progress(queue).finished() < number { return Window.focus("buoy") }
    playback.play()
    Window.focus("debrief")
  }

  fn skip_to_evening() {
    playback.skip_to_evening()
    Window.focus("debrief")
  }

  if review is some(answered) {
    <Debrief review={answered} hour={playback.hour} on.skip={skip_to_evening()}>
      if number < queue_length {
        <a class="button primary" href="/queues/{queue}/mornings/{number + 1}">"Next morning"</a>
      } else {
        <a class="button primary" href="/queues/{queue}/report">"See your report"</a>
      }
    </Debrief>
  } else if buoy_report is some(half) {
    <SecondCallForm
      queue={queue}
      index={number - 1}
      setting={setting}
      half={half}
      on.answer={show_what_follows()}
    />
  } else {
    <CallForm
      queue={queue}
      rules={rules}
      index={number - 1}
      setting={setting}
      on.consider={if value.departure is some(departure) { on.consider(departure) }}
      on.answer={show_what_follows()}
    />
  }
}

view JobCard(morning: Morning) {
  live job = morning.briefing.job

  <dl class="job" aria-label="The job and the crew's limits">
    <div><dt>"Job length"</dt><dd>"{@job.work_hours} h"</dd></div>
    <div><dt>"Passage, each way"</dt><dd>"{@job.passage_hours} h"</dd></div>
    <div><dt>"Waves at transfers"</dt><dd>"≤ {words.metres(@job.limits.transfer_waves)}"</dd></div>
    <div><dt>"Waves for the boat"</dt><dd>"≤ {words.metres(@job.limits.boat_waves)}"</dd></div>
    <div><dt>"Wind at the turbine"</dt><dd>"≤ {words.wind_speed(@job.limits.wind)}"</dd></div>
    <div><dt>"Home by"</dt><dd>{morning.setting.clock(@job.limits.home_by)}</dd></div>
  </dl>
}
