// How the rules' values are written on the page.
import ../rules/scoring { Call }
import ../rules/second_call { SecondCall }
import ../rules/setting { Setting }
import ../rules/trip { Departure, Stage }

pub fn metres(centimetres: Int) -> Text {
  "{centimetres / 100}.{(centimetres % 100).zero_pad(2)} m"
}

pub fn wind_speed(tenths: Int) -> Text { "{decimal(tenths)} m/s" }

// A whole number is written without its ".0".
pub fn decimal(tenths: Size) -> Text {
  if tenths % 10 == 0 { "{tenths / 10}" } else { "{tenths / 10}.{tenths % 10}" }
}

// Points are written with a true minus sign, which is as wide as a plus.
pub fn signed(points: Int) -> Text { "{sign(points)}{points.abs()}" }

pub fn signed_decimal(tenths: Int) -> Text { "{sign(tenths)}{decimal(tenths.abs())}" }

fn sign(number: Int) -> Str {
  if number > 0 { "+" } else if number < 0 { "−" } else { "" }
}

pub table call_verb(call: Call) -> Str {
  :sail  => "Sail"
  :delay => "Delay"
  :stay  => "Stay"
}

pub fn call_name(call: Call, setting: Setting) -> Text {
  match call {
    :sail => "Sail at {setting.clock(Departure.early.hour)}"
    :delay => "Delay to {setting.clock(Departure.late.hour)}"
    :stay => "Stay ashore"
  }
}

pub table second_call_verb(call: SecondCall) -> Str {
  :go         => "go"
  :stand_down => "stand down"
}

pub fn second_call_name(call: SecondCall, setting: Setting) -> Text {
  if call == :go { "Go at {setting.clock(Departure.late.hour)}" } else { "Stand down" }
}

pub table stage_name(stage: Stage) -> Str {
  :trip_out      => "Out"
  :transfer_up   => "Up"
  :work          => "Job"
  :transfer_down => "Down"
  :trip_home     => "Home"
}

expect [metres(105), metres(80), wind_speed(120), wind_speed(93)]
  == ["1.05 m", "0.80 m", "12 m/s", "9.3 m/s"]

expect [57, -4, 120, 0].map(signed_decimal) == ["+5.7", "−0.4", "+12", "0"]
