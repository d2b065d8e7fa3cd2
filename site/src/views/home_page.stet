// The first screen: what this is, a way in, and the queues that she has begun.
import router
import widgets/dialog
import ../desk/desk
import ../rules/queue { QueueNumber, queue_length }
import ./example { Example }
import ./history { History }
import ./layout { Layout }
import ./links
import ./seascape { Scene, Seascape }
import ./top_bar { TopBar }

view HomePage() at "/" in Layout {
  <title>"Sail or Stay Ashore"</title>
  <TopBar/>
  <main class="page" tabindex="-1">
    <Seascape scene={Scene { distance: 0.55, wave_metres: 1.3, daytime: 0.08 }} data-size="tall">
      <div class="pitch">
        <h1>"Was it a good call, or just good weather?"</h1>
        <p>
          "A turbine is down off the Danish coast, and the crew is on the quay. "
          "Make the weather call on {queue_length} mornings, and find out how much of your score was judgment and how much was luck."
        </p>
        <div class="row">
          if links.unfinished_queue is some(queue) {
            <a class="button start" href={links.resume_address(queue)}>
              "Carry on with morning {desk.progress(queue).finished() + 1}"
            </a>
            <button class="other" on.click={links.start_new_queue()}>"Start a new queue"</button>
          } else {
            <button class="start" on.click={links.start_new_queue()}>"Start a new queue"</button>
            <span>"It takes about ten minutes."</span>
          }
        </div>
      </div>
    </Seascape>
    if not desk.listed_queues.is_empty() { <History/> }
    <section class="panel how">
      <Steps/>
      <Example/>
    </section>
    <footer>
      <p class="muted">
        "The days, the wind farms and the limits are made up. This is for practice, and not for planning real work at sea."
      </p>
      <QueueForm/>
    </footer>
  </main>
  <dialog.ConfirmDialog/>
}

view Steps() {
  <ol>
    <li>
      <h2>"Read the spread"</h2>
      <p>
        "Each line is one way the day could go. Both transfers, the job and the trip home all have to stay out of the red."
      </p>
    </li>
    <li>
      <h2>"Sail, delay or stay"</h2>
      <p>
        "Say how sure you are. If you delay, a buoy rules out half the runs, and you call again: go, or stand down. "
        "You're graded only on what you'd been shown, and then see what the weather did."
      </p>
    </li>
    <li>
      <h2>"Learn your habits"</h2>
      <p>
        "Your report shows overconfidence, missed working days, and whether you held your line when a morning came back in disguise."
      </p>
    </li>
  </ol>
}

view QueueForm() {
  var number: QueueNumber? = none

  <form on.submit={if @number is some(queue) { router.push(links.resume_address(queue)) }}>
    <label>
      "A friend's queue number" <input inputmode="numeric" required value={edit @number}/>
    </label>
    <button>"Open it"</button>
  </form>
}
