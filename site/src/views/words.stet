// How the rules' values are written on the page.
import ../rules/scoring { Call }
import ../rules/setting { Setting }
import ../rules/trip { Departure, Stage }

pub fn metres(centimetres: Int) -> Text {
  "{centimetres / 100}.{(centimetres % 100).zero_pad(2)} m"
}

pub fn wind_speed(tenths: Int) -> Text {
  if tenths % 10 == 0 { "{tenths / 10} m/s" } else { "{tenths / 10}.{tenths % 10} m/s" }
}

// Points are written with a true minus sign, which is as wide as a plus.
pub fn signed(points: Int) -> Text {
  if points > 0 { "+{points}" } else if points < 0 { "−{-points}" } else { "0" }
}

pub table call_verb(call: Call) -> Str {
  :sail  => "Sail"
  :delay => "Delay"
  :stay  => "Stay"
}

pub fn call_name(call: Call, setting: Setting) -> Text {
  match call {
    :sail => "Sail at {setting.clock(Departure.early.hour)}"
    :delay => "Delay to {setting.clock(Departure.late.hour)}"
    :stay => "Stay ashore"
  }
}

pub table stage_name(stage: Stage) -> Str {
  :trip_out      => "Out"
  :transfer_up   => "Up"
  :work          => "Job"
  :transfer_down => "Down"
  :trip_home     => "Home"
}

expect [metres(105), metres(80), wind_speed(120), wind_speed(93)]
  == ["1.05 m", "0.80 m", "12 m/s", "9.3 m/s"]
