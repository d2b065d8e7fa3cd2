import calls { CallError }
import ./views/home_page
import ./views/morning_page
import ./views/report_page
import ./views/top_bar { TopBar }

view NotFound(error: CallError) at else {
  <title>"Not found · Sail or Stay Ashore"</title>
  <TopBar/>
  <main class="page">
    <section class="panel empty">
      <h1>"That's off the chart"</h1>
      <p>{error.message}</p>
      <a class="button primary" href="/">"Back to the harbour"</a>
    </section>
  </main>
}
