// Plays the day back, once a morning has had its calls.
import ./voyage { end_of_day }

const milliseconds_an_hour = 350.0

pub helper day_playback() {
  // How far it has got. A morning that was answered earlier opens at its end.
  pub var hour = end_of_day

  pub action play() {
    restart if running

    if Window.matches_media("(prefers-reduced-motion: reduce)") { return }
    @hour = 0.0
    start = await Window.next_frame()
    while @hour < end_of_day {
      now = await Window.next_frame()
      @hour = ((now - start) / milliseconds_an_hour).clamp(@hour, end_of_day)
    }
  }

  pub fn skip_to_evening() { @hour = end_of_day }
}
