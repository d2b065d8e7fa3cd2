// The picture at the top of a morning, in which the day plays out after the call.
import ../rules/queue { Morning, queue_length }
import ../rules/review { Review }
import ./seascape { Scene, Seascape }
import ./voyage

pub view Banner(number: Int, morning: Morning, review: Review?, hour: F64) {
  live setting = morning.setting
  live scene = review.map(answered => scene_at(answered, hour)) else Scene {}

  <div class="banner" class.is-playing={hour < voyage.end_of_day}>
    <Seascape scene={@scene}>
      <p>
        "Morning {number} of {queue_length} · {@setting.port} to {@setting.site}, turbine {@setting.turbine}"
      </p>
      <h1>{@setting.task}</h1>
    </Seascape>
  </div>
}

fn scene_at(review: Review, hour: F64) -> Scene {
  distance = voyage.distance_out(review, hour)
  Scene {
    distance,
    is_homeward: distance < voyage.distance_out(review, hour - 0.1),
    wave_metres: voyage.reading_at(review.weather().waves, hour) / 100.0,
    daytime: hour / voyage.end_of_day,
    is_in_trouble: voyage.is_in_trouble(review, hour),
    is_mended: voyage.is_mended(review, hour),
  }
}
