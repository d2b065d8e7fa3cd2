// Puts an answered morning into sentences.
import ../rules/buoy { Half, half_size }
import ../rules/queue { Morning }
import ../rules/review { Review, Verdict }
import ../rules/trip { Breach, Departure, Stage }
import ./words

pub table verdict_name(verdict: Verdict) -> Str {
  :earned       => "Earned"
  :unlucky      => "Unlucky"
  :lucky        => "Got away with it"
  :misjudged    => "Misjudged"
  :too_cautious => "Too cautious"
  :fair_caution => "Fair caution"
  :wasted_wait  => "Wasted wait"
}

pub table verdict_meaning(verdict: Verdict) -> Str {
  :earned       => "A sound call that came off"
  :unlucky      => "A sound call that didn't come off"
  :lucky        => "A weak call that came off"
  :misjudged    => "A weak call that didn't come off"
  :too_cautious => "A weak call that came off, with nothing risked"
  :fair_caution => "A sound call to stay, when a trip would have worked"
  :wasted_wait  => "A weak delay, and then standing down"
}

pub fn judgment(points_given_up: Int, is_sound: Bool) -> Text {
  if points_given_up == 0 { return "The best call" }
  if is_sound { "Close enough to be sound" } else { "A weak call, by {points_given_up} points" }
}

pub fn halves(morning: Morning) -> Text {
  calmer = Half.calmer.workable_runs(morning.briefing)
  rougher = Half.rougher.workable_runs(morning.briefing)
  "The {morning.setting.clock(Departure.late.hour)} trip works in {calmer} of the {half_size} calmer runs, and {rougher} of the {half_size} rougher."
}

pub fn what_happened(review: Review) -> Text {
  departure = review.departure() else return day_ashore(review)
  job = review.morning.briefing.job
  if job.first_breach(departure, review.weather()) is not some(breach) {
    return "The job was done, and the crew was home at {review.morning.setting.clock(job.home_at(departure))}."
  }

  trouble = breach_story(review, departure, breach)
  if review.is_missed_day() { "{trouble} {trips_that_worked(review)}" } else { trouble }
}

fn day_ashore(review: Review) -> Text {
  if not review.came_off() { return trips_that_worked(review) }
  if not review.has_stood_down() {
    return "Neither trip would have worked, so nothing was lost."
  }

  if not review.is_missed_day() { return "Neither trip would have worked." }
  "The {review.morning.setting.clock(Departure.late.hour)} trip would have failed. {trips_that_worked(review)}"
}

fn trips_that_worked(review: Review) -> Text {
  [only] = Departure.all.filter(departure => review.would_have_worked(departure))
    else return "Either trip would have worked."

  "The {review.morning.setting.clock(only.hour)} trip would have worked."
}

fn breach_story(review: Review, departure: Departure, breach: Breach) -> Text {
  (job, setting, weather) = (review.morning.briefing.job, review.morning.setting, review.weather())
  match breach {
    :waves(stage, hour) =>
      "At {setting.clock(hour)} the waves were {words.metres(weather.waves[hour])}, "
        + "over the limit of {words.metres(job.limits.waves_during(stage))}. {consequence(stage)}"
    :wind(stage, hour) =>
      "At {setting.clock(hour)} the wind was {words.wind_speed(weather.wind[hour])}, "
        + "over the limit of {words.wind_speed(job.limits.wind)}. {consequence(stage)}"
    :home_too_late => "This trip would end at {setting.clock(job.home_at(departure))}, "
      + "and the crew had to be home by {setting.clock(job.limits.home_by)}."
  }
}

table consequence(stage: Stage) -> Str {
  :trip_out      => "The skipper called it off."
  :transfer_up   => "The technicians couldn't step across."
  :work          => "The job was abandoned."
  :transfer_down => "The technicians were stuck on the turbine."
  :trip_home     => "The trip home was dangerously rough."
}
