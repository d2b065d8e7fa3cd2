import calls { CallError }
import widgets/dialog
import ./desk/desk
import ./rules/catching_up { caught_up }
import ./rules/dealer { deal }
import ./rules/logbook { Logbook }
import ./rules/queue { Queue }
import ./rules/removals { Removals }
import ./rules/review { Review }
import ./views/call_form { CallForm, SecondCallForm }
import ./views/home_page
import ./views/layout { Layout }
import ./views/morning_page
import ./views/report_page
import ./views/top_bar { TopBar }

// These cover every screen, including any that's added later.

// Only the dealer makes a queue.
claim never uses Queue.new except [deal]

// A morning's weather comes only by way of the calls that she has made.
claim never uses Queue.reviews except [desk.reviews]
claim never uses Review.new except [Queue.reviews]
claim never uses Queue.buoy_report except [desk.buoy_report]

// What's saved changes only by recording an answer, or by removing a queue once she has agreed.
claim never uses Storage.set except [desk.answer, desk.answer_again, desk.remove_queue]
claim before desk.remove_queue(_) { dialog.confirm returned true }

// A removed queue is put back only by a new call in that very queue.
claim before Removals.put_back(_, queue) {
  Logbook.record(number: queue) returned true or Logbook.record_second(number: queue) returned true
}

// An answer is recorded only if the form holds that very call and confidence.
claim before desk.answer(_, _, given) { CallForm.filled_in returned some(given) }
claim before Logbook.record(_, _, _, _, given) { CallForm.filled_in returned some(given) }
claim before desk.answer_again(_, _, given) { SecondCallForm.filled_in returned some(given) }
claim before Logbook.record_second(_, _, _, given) { SecondCallForm.filled_in returned some(given) }

// A call gets into a logbook in no other way, except from another logbook.
claim never uses Logbook.add_missing except [Logbook.with_missing, caught_up]

view NotFound(error: CallError) at else in Layout {
  <title>"Not found · Sail or Stay Ashore"</title>
  <TopBar/>
  <main class="page">
    <section class="panel empty">
      <h1>"That's off the chart"</h1>
      <p>{error.message}</p>
      <a class="button primary" href="/">"Back to the harbour"</a>
    </section>
  </main>
}
