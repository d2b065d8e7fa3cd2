// A chart of the waves or the wind. The drawing's coordinates are the hours and the readings
// themselves, and its labels are HTML, so that they stay readable at any width.
import ../rules/briefing { Briefing, RunIndex }
import ../rules/chart { Axis, Quantity, Zone }
import ../rules/trip { Departure }
import ../rules/weather { Readings, last_hour }
import ./voyage
import ./words

fn reading_text(quantity: Quantity, reading: Int) -> Text {
  if quantity == :waves { words.metres(reading) } else { words.wind_speed(reading) }
}

fn grid_lines(axis: Axis) -> List<Int> {
  List
    .filled_by(axis.high / axis.step + 1, line => line * axis.step)
    .filter(value => value > axis.low)
}

// How far up a chart a reading is.
fn up(axis: Axis, value: Int) -> F64 { 100.0 * F64(value - axis.low) / F64(axis.high - axis.low) }

// How far across a chart an hour is.
pub fn across(hour: F64) -> F64 { 100.0 * hour / F64(last_hour) }

fn points(readings: [Int]) -> Text {
  List.filled_by(readings.size, hour => "{hour},{readings[hour]}").join(" ")
}

fn points_until(hour: F64, readings: Readings) -> Text {
  if hour >= voyage.end_of_day { return points(readings) }
  passed = hour.floor().to_int_clamped(0, last_hour)
  "{points(readings[..=passed])} {hour},{voyage.reading_at(readings, hour)}"
}

// `actual_run` is none until she has answered. Only then are the runs coloured by how they end,
// and the actual one is drawn as far as `hour`.
pub view Plot(
  quantity: Quantity,
  briefing: Briefing,
  departure: Departure,
  faded: [RunIndex],
  actual_run: RunIndex?,
  hour: F64,
  edit traced: RunIndex?,
) {
  live axis = quantity.axis(briefing)
  live zones = quantity.zones(briefing.job, departure)

  <figure class="plot plot-{quantity.name}" class.is-answered={actual_run is not none}>
    <svg
      viewBox="0 {-@axis.high} {last_hour} {@axis.high - @axis.low}"
      preserveAspectRatio="none"
      role="img"
      aria-label="{quantity.title} in each run of the forecast, with the limits"
    >
      <g transform="scale(1 -1)">
        <Backdrop axis={@axis} zones={@zones}/>
        for index, run in briefing.runs key index {
          <polyline
            class="run"
            class.is-faded={faded.has(RunIndex(index))}
            class.is-failing={
              actual_run is not none and not briefing.job.is_workable(departure, run)
            }
            points={points(quantity.readings(run))}
          />
        }
        if actual_run is some(index) {
          <g class="actual">
            <BoldLine points={points_until(hour, quantity.readings(briefing.runs[index]))}/>
          </g>
        }
        if @traced is some(index) {
          <g class="traced">
            <polyline class="bold" points={points(quantity.readings(briefing.runs[index]))}/>
          </g>
        }
        <g class="handles">
          for index, run in briefing.runs key index {
            <polyline points={points(quantity.readings(run))} on.pointerenter={@traced = index}/>
          }
        </g>
      </g>
    </svg>
    <figcaption>{quantity.title}</figcaption>
    for value in grid_lines(@axis) {
      <span class="tick" style.bottom="{up(@axis, value)}%">{reading_text(quantity, value)}</span>
    }
    for index, zone in @zones key index {
      <span class="limit-label" style.left="{across(F64(zone.from + zone.to) / 2.0)}%">
        {reading_text(quantity, zone.limit)}
      </span>
    }
  </figure>
}

view BoldLine(points: Str) {
  <polyline class="halo" points={points}/>
  <polyline class="bold" points={points}/>
}

view Backdrop(axis: Axis, zones: [Zone]) {
  for hour in 0..=last_hour {
    <line class="grid" x1={hour} x2={hour} y1={axis.low} y2={axis.high}/>
  }
  for value in grid_lines(axis) {
    <line class="grid" x1="0" x2={last_hour} y1={value} y2={value}/>
  }
  for index, zone in zones key index {
    <rect
      class="zone"
      x={zone.from}
      y={zone.limit}
      width={zone.to - zone.from}
      height={axis.high - zone.limit}
    />
    <line class="limit" x1={zone.from} x2={zone.to} y1={zone.limit} y2={zone.limit}/>
  }
}
