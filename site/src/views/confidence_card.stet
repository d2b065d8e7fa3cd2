// The part of the report that compares how sure she was with what the forecast supported.
import ../rules/report { Calibration, calibration, estimates }
import ../rules/review { Estimate, Review }
import ./words

pub view ConfidenceCard(reviews: [Review]) {
  live found = calibration(estimates(reviews))

  <section class="panel" id="confidence">
    <hgroup>
      <p class="eyebrow">"Confidence"</p>
      <h2>{finding(@found)}</h2>
    </hgroup>
    <figure>
      <div class="gauges">
        for percent in [0, 50, 100] {
          <span class="tick" style.bottom="{percent}%">"{percent}%"</span>
        }
        for review in reviews key review.number {
          for index, estimate in review.estimates() key index {
            <Gauge
              number={review.number}
              place={
                if review.second is none { :only } else if index == 0 { :first } else { :second }
              }
              estimate={estimate}
            />
          }
        }
      </div>
      <figcaption class="legend">
        <span class="key-said">"How sure you were"</span>
        <span class="key-chance">"The forecast's chance"</span>
        <span class="key-over">"Too sure"</span>
        <span class="key-under">"Not sure enough"</span>
      </figcaption>
    </figure>
    <dl class="figures">
      <div><dt>"How sure you were, on average"</dt><dd>"{words.decimal(@found.said)}%"</dd></div>
      <div>
        <dt>"The chance that the forecast gave your calls"</dt>
        <dd>"{words.decimal(@found.forecast)}%"</dd>
      </div>
      <div>
        <dt>"How often they came off, luck included"</dt>
        <dd>"{words.decimal(@found.came_off)}%"</dd>
      </div>
    </dl>
  </section>
}

fn finding(found: Calibration) -> Text {
  gap = words.decimal(found.overconfidence.abs())
  miss = words.decimal(found.typical_miss)
  match found.lean {
    :overconfident => "Overconfident, by {gap} percentage points"
    :underconfident => "Underconfident, by {gap} percentage points"
    :uneven => "Right on average, but typically out by {miss} percentage points"
    :well_matched => "Your confidence matched the forecast"
  }
}

// A morning's two calls share its column.
table Place | suffix: Str {
  only      | ""
  first     | ", first call"
  second    | ", second call"
}

view Gauge(number: Int, place: Place, estimate: Estimate) {
  live said = estimate.said
  live chance = estimate.chance
  live label = "Morning {number}{place.suffix}: you said {@said}%, and the forecast gave {@chance}%"

  <div class="gauge" data-place={place.name} role="img" aria-label={@label} data-tip={@label}>
    <i
      class="gap"
      class.is-over={@said > @chance}
      style.bottom="{min(@said, @chance)}%"
      style.height="{(@said - @chance).abs()}%"
    ></i>
    <i class="chance" style.bottom="{@chance}%"></i>
    <i class="said" style.bottom="{@said}%"></i>
    if place != :second { <span>{number}</span> }
  </div>
}
