// One day's weather. Times are counted in hours from the first departure, and the weather runs in
// a straight line from each hourly reading to the next, just as the charts draw it.

pub const last_hour = 14

pub type Hour = Int where 0 <= it <= last_hour

// There's a reading for each hour from 0 to `last_hour`.
pub type Readings = List<Int> where it.size == last_hour + 1

// Waves are in centimetres, and wind is in tenths of a metre a second. Whole numbers keep every
// comparison with a limit exact.
pub data Weather { waves: Readings, wind: Readings }

// One line is the other, moved up or down, or not at all.
pub spec fn is_moved(line: Readings, other: Readings) -> Bool {
  every hour in 0..=last_hour { line[hour] - other[hour] == line[0] - other[0] }
}
