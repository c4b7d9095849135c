// The bedroom's clock, which runs from ten at night until seven in the morning.

const bedtime_hour = 22
pub const hour = 3600
pub const morning = 9 * hour

// Seconds since bedtime.
pub type Time = Int where 0 <= it <= morning

pub fn clock_text(time: Time) -> Text {
  hour_of_day = (bedtime_hour + time / hour) % 24
  minute = time % hour / 60
  "{(hour_of_day + 11) % 12 + 1}:{minute.zero_pad(2)} {if hour_of_day < 12 { "am" } else { "pm" }}"
}

pub fn hour_hand_degrees(time: Time) -> F64 {
  F64((bedtime_hour * hour + time) % (12 * hour)) / 120.0
}

pub fn minute_hand_degrees(time: Time) -> F64 { F64(time % hour) / 10.0 }

// This is 0 until five, and reaches 1 at seven.
pub fn daylight(time: Time) -> F64 { F64(max(time - 7 * hour, 0)) / F64(2 * hour) }

expect clock_text(0) == "10:00 pm"
expect clock_text(7199) == "11:59 pm"
expect clock_text(7200) == "12:00 am"
expect clock_text(11_100) == "1:05 am"
expect clock_text(morning) == "7:00 am"
