// The report on a queue, which covers the mornings that have been answered so far.
import browser
import widgets/tooltips
import ../desk/desk
import ../rules/dealer { deal }
import ../rules/queue { QueueNumber, queue_length }
import ../rules/report { totals }
import ../rules/review { Review }
import ../rules/scoring { Rules }
import ./confidence_card { ConfidenceCard }
import ./days_card { DaysCard }
import ./layout { Layout }
import ./links
import ./log_card { LogCard }
import ./luck_card { LuckCard, VerdictCard }
import ./repeats_card { RepeatsCard }
import ./seascape { Scene, Seascape }
import ./top_bar { QueueLinks, TopBar }

view ReportPage(queue: QueueNumber) at "/queues/{queue}/report" in Layout {
  live dealt = deal(queue)
  live reviews = desk.reviews(@dealt)
  live rules = desk.progress(queue).rules
  live is_finished = @reviews.size == queue_length

  <title>"Report · Sail or Stay Ashore"</title>
  <TopBar rules={@rules}><QueueLinks queue={queue} reviews={@reviews} current={none}/></TopBar>
  <main class="page">
    <Seascape scene={Scene { daytime: 0.5, is_mended: true }}>
      <p>"Queue {queue} · {@reviews.size} of {queue_length} mornings"</p>
      <h1>{headline(@rules, @reviews)}</h1>
    </Seascape>
    if @is_finished {
      <WhatNext queue={queue}/>
    } else {
      <div class="panel next-step">
        <p>
          "The report fills in as you go, and says most once all {queue_length} mornings are done."
        </p>
        <a class="button primary" href="/queues/{queue}/mornings/{@reviews.size + 1}">
          "Go to morning {@reviews.size + 1}"
        </a>
      </div>
    }
    if not @reviews.is_empty() {
      <div class="cards">
        <LuckCard reviews={@reviews}/>
        <VerdictCard queue={queue} rules={@rules} reviews={@reviews}/>
        <ConfidenceCard reviews={@reviews}/>
        <DaysCard queue={queue} reviews={@reviews}/>
        <RepeatsCard queue={queue} rules={@rules} reviews={@reviews}/>
        <LogCard queue={queue} reviews={@reviews}/>
      </div>
    }
  </main>
  <tooltips.Tooltips/>
}

view WhatNext(queue: QueueNumber) {
  var notice = "Anyone who opens queue {queue} gets the same mornings and the same weather."

  action copy_link() {
    skip if running

    link = "{window.origin}/queues/{queue}/mornings/1"
    @notice = if await Clipboard.write(link) {
      "The link is copied."
    } else {
      "Send them this link: {link}"
    }
  }

  <div class="panel next-step">
    <p role="status">{@notice}</p>
    <div class="row">
      <button on.click={copy_link()}>"Copy a link for a friend"</button>
      <button class="primary" on.click={links.start_new_queue()}>"Start a new queue"</button>
    </div>
  </div>
}

fn headline(rules: Rules, reviews: [Review]) -> Text {
  if reviews.is_empty() { return "Nothing to report yet" }
  sums = totals(reviews)
  luck = match sums.luck {
    0 => "luck made no difference"
    gain if gain > 0 => "luck gave you {gain} points"
    loss => "luck cost you {-loss} points"
  }

  noun = if rules == :with_buoy { "sound morning" } else { "sound call" }
  "{sums.sound_mornings.with_noun(noun, "{noun}s")} out of {reviews.size}, and {luck}"
}
