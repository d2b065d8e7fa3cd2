// The report on a queue, which covers the mornings that have been answered so far.
import ../desk
import ../rules/queue { QueueNumber, deal, queue_length }
import ../rules/report { totals }
import ../rules/review { Review }
import ./confidence_card { ConfidenceCard }
import ./days_card { DaysCard }
import ./frame { Frame }
import ./log_card { LogCard }
import ./luck_card { LuckCard, VerdictCard }
import ./repeats_card { RepeatsCard }
import ./seascape { Scene, Seascape }

view ReportPage(queue: QueueNumber) at "/queues/{queue}/report" in Frame {
  live dealt = deal(queue)
  live reviews = @dealt.reviews(desk.answers(queue))
  live is_finished = @reviews.size == queue_length

  <title>"Report · Sail or Stay Ashore"</title>
  <main class="page">
    <Seascape scene={Scene { daytime: 0.5, is_mended: true }}>
      <p>"Queue {queue} · {@reviews.size} of {queue_length} mornings"</p>
      <h1>{headline(@reviews)}</h1>
    </Seascape>
    if not @is_finished {
      <div class="panel unfinished">
        <p>
          "The report fills in as you go, and says most once all {queue_length} mornings are done."
        </p>
        <a class="button primary" href="/queues/{queue}/mornings/{@reviews.size + 1}">
          "Go to morning {@reviews.size + 1}"
        </a>
      </div>
    }
    if not @reviews.is_empty() {
      <div class="cards">
        <LuckCard reviews={@reviews}/>
        <VerdictCard queue={queue} reviews={@reviews}/>
        <ConfidenceCard reviews={@reviews}/>
        <DaysCard queue={queue} reviews={@reviews}/>
        <RepeatsCard queue={queue} reviews={@reviews}/>
        <LogCard queue={queue} reviews={@reviews}/>
      </div>
    }
  </main>
}

fn headline(reviews: [Review]) -> Text {
  if reviews.is_empty() { return "Nothing to report yet" }
  sums = totals(reviews)
  luck = match sums.luck {
    0 => "luck made no difference"
    gain if gain > 0 => "luck gave you {gain} points"
    loss => "luck cost you {-loss} points"
  }

  "{sums.sound_calls.with_noun("sound call", "sound calls")} out of {reviews.size}, and {luck}"
}
