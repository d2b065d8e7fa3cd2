// The screen for one morning.
import ../rules/queue { Morning, QueueNumber, deal, queue_length }
import ../rules/trip { Departure }
import ./forecast { Forecast }
import ./frame { Frame }
import ./words

type MorningNumber = Int where 1 <= it <= queue_length

view MorningPage(
  queue: QueueNumber,
  number: MorningNumber,
) at "/queues/{queue}/mornings/{number}" in Frame {
  live morning = deal(queue).morning(number - 1)
  var departure = Departure.early

  <title>"Morning {number} · Sail or Stay Ashore"</title>
  <main class="page">
    <h1>{@morning.setting.task}</h1>
    <div class="desk">
      <JobCard morning={@morning}/>
      <Forecast morning={@morning} departure={edit @departure}/>
    </div>
  </main>
}

view JobCard(morning: Morning) {
  live job = morning.briefing.job

  <dl class="job" aria-label="The job and the crew's limits">
    <div><dt>"Job length"</dt><dd>"{@job.work_hours} h"</dd></div>
    <div><dt>"Passage, each way"</dt><dd>"{@job.passage_hours} h"</dd></div>
    <div><dt>"Waves at transfers"</dt><dd>"≤ {words.metres(@job.limits.transfer_waves)}"</dd></div>
    <div><dt>"Waves for the boat"</dt><dd>"≤ {words.metres(@job.limits.boat_waves)}"</dd></div>
    <div><dt>"Wind at the turbine"</dt><dd>"≤ {words.wind_speed(@job.limits.wind)}"</dd></div>
    <div><dt>"Home by"</dt><dd>{morning.setting.clock(@job.limits.home_by)}</dd></div>
  </dl>
}
