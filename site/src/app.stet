import calls { CallError }
import ./views/frame { Frame }
import ./views/home_page
import ./views/morning_page
import ./views/report_page

view NotFound(error: CallError) at else in Frame {
  <title>"Not found · Sail or Stay Ashore"</title>
  <main class="page">
    <section class="panel empty">
      <h1>"That's off the chart"</h1>
      <p>{error.message}</p>
      <a class="button primary" href="/">"Back to the harbour"</a>
    </section>
  </main>
}
