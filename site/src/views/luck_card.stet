// The part of the report that separates judgment from luck.
import ../rules/queue { QueueNumber, queue_length }
import ../rules/report { Slip, Totals, points_given_up, totals }
import ../rules/review { Review, Verdict }
import ../rules/scoring { Rules }
import ./debrief { PointsSum }
import ./story
import ./words

pub view LuckCard(reviews: [Review]) {
  live sums = totals(reviews)

  <section class="panel" id="luck">
    <hgroup>
      <p class="eyebrow">"Judgment and luck"</p>
      <h2>
        "Your calls were worth {words.signed(@sums.judgment)}, of a possible {words.signed(@sums.best_judgment)}"
      </h2>
    </hgroup>
    <RunningTotals reviews={reviews}/>
    <PointsSum judgment={@sums.judgment} luck={@sums.luck}/>
  </section>
}

// The drawing's coordinates are mornings and points.
view RunningTotals(reviews: [Review]) {
  live steps = List.filled_by(reviews.size + 1, count => totals(reviews[..count]))
  live values = @steps.flat_map(step => [step.best_judgment, step.judgment, step.points])
  live low = (@values.min() else panic("the totals start at 0")) - 30
  live high = max(@values.max() else panic("the totals start at 0"), 100) + 30
  live judgment = line(@steps, step => step.judgment)
  live points = line(@steps, step => step.points)

  <figure>
    <div class="graph">
      <svg
        viewBox="0 {-@high} {queue_length} {@high - @low}"
        preserveAspectRatio="none"
        role="img"
        aria-label="Running totals, morning by morning"
      >
        <g transform="scale(1 -1)">
          for value in grid_lines(@low, @high) {
            <line class.zero={value == 0} x1="0" x2={queue_length} y1={value} y2={value}/>
          }
          <polygon points={(@judgment + @points.reversed()).join(" ")}/>
          <polyline class="best" points={line(@steps, step => step.best_judgment).join(" ")}/>
          <polyline class="points" points={@points.join(" ")}/>
          <polyline class="judgment" points={@judgment.join(" ")}/>
        </g>
      </svg>
      for value in grid_lines(@low, @high) {
        <span class="tick" style.bottom="{100.0 * F64(value - @low) / F64(@high - @low)}%">
          {words.signed(value)}
        </span>
      }
    </div>
    <div class="numbers" aria-hidden="true">
      for number in 1..=queue_length { <span>{number}</span> }
    </div>
    <figcaption class="legend">
      <span class="judgment">"Your judgment"</span>
      <span class="points">"Your points, luck included"</span>
      <span class="best">"The best judgment"</span>
    </figcaption>
  </figure>
}

fn line(steps: [Totals], figure: fn(Totals) -> Int) -> List<Text> {
  List.filled_by(steps.size, count => "{count},{figure(steps[count])}")
}

fn grid_lines(low: Int, high: Int) -> List<Int> {
  step = if high - low > 1200 { 500 } else if high - low > 500 { 200 } else { 100 }
  first = low.ceil_div(step)
  List.filled_by(high / step - first + 1, index => (first + index) * step)
}

table slip_name(slip: Slip) -> Str {
  :too_bold     => "Going out on poor odds"
  :too_cautious => "Staying in on good odds"
  :wrong_time   => "Leaving at the wrong time"
  :poor_wait    => "Waiting on poor odds"
}

pub view VerdictCard(queue: QueueNumber, rules: Rules, reviews: [Review]) {
  <section class="panel" id="verdicts">
    <hgroup>
      <p class="eyebrow">"Morning by morning"</p>
      <h2>"A good result isn't a good call"</h2>
    </hgroup>
    <div class="verdicts">
      for verdict in Verdict.all if verdict != :wasted_wait or rules == :with_buoy {
        <div class="verdict-{verdict.name}">
          <h3>{story.verdict_name(verdict)}</h3>
          <small>{story.verdict_meaning(verdict)}</small>
          <p>
            for review in reviews if review.verdict() == verdict key review.number {
              <a
                href="/queues/{queue}/mornings/{review.number}"
                aria-label="Look back at morning {review.number}"
              >
                {review.number}
              </a>
            }
            if not reviews.any(review => review.verdict() == verdict) {
              <span class="muted">"None"</span>
            }
          </p>
        </div>
      }
    </div>
    <h3>"Points of judgment that you gave up"</h3>
    <dl class="figures">
      for slip in Slip.all if slip != :poor_wait or rules == :with_buoy {
        <div><dt>{slip_name(slip)}</dt><dd>{points_given_up(reviews, slip)}</dd></div>
      }
    </dl>
  </section>
}
