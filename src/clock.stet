// Times within the one day that's being planned.

pub const minutes_per_day = 24 * 60

// Minutes since midnight. The last is 24:00, the end of the day.
pub type Minute = Int where 0 <= it <= minutes_per_day

// Reads a time such as "07:30".
pub fn parse(text: Str) -> Minute? {
  (hour_digits, some(minute_digits)) = text.cut(':') else return none
  if hour_digits.size != 2 or minute_digits.size != 2 { return none }
  hours = try hour_digits.parse_digits(10)
  minutes = try minute_digits.parse_digits(10)
  if minutes >= 60 { return none }
  Minute.of(hours * 60 + minutes)
}

// The hours count on past midnight, as in 24:06.
pub fn format(time: Size) -> Text { "{(time / 60).zero_pad(2)}:{(time % 60).zero_pad(2)}" }

test "every time reads back" {
  time = each(0..=minutes_per_day)
  expect parse(format(time)) == time
}

test "times are written as HH:MM" {
  expect format(7 * 60 + 5) == "07:05"
  expect parse(each("", "7:30", "07:3", "07:60", "24:01", "-1:00", "07.30", "07:30:00")) is none
}
