// How the rules' values are written on the page.
import ../rules/trip { Stage }

pub fn metres(centimetres: Int) -> Text {
  "{centimetres / 100}.{(centimetres % 100).zero_pad(2)} m"
}

pub fn wind_speed(tenths: Int) -> Text {
  if tenths % 10 == 0 { "{tenths / 10} m/s" } else { "{tenths / 10}.{tenths % 10} m/s" }
}

pub table stage_name(stage: Stage) -> Str {
  :trip_out      => "Out"
  :transfer_up   => "Up"
  :work          => "Job"
  :transfer_down => "Down"
  :trip_home     => "Home"
}

expect [metres(105), metres(80), wind_speed(120), wind_speed(93)]
  == ["1.05 m", "0.80 m", "12 m/s", "9.3 m/s"]
