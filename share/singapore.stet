// The plant's calendar and clock. Singapore is eight hours ahead of UTC all year.
import time

const offset = 8h
const weekday_names: [Str] = ["Mon", "Tue", "Wed", "Thu", "Fri", "Sat", "Sun"]

pub fn day_of(moment: Moment) -> time.Date { time.date(moment + offset) }
pub fn time_of(moment: Moment) -> time.TimeOfDay { time.time_of_day(moment + offset) }
pub fn moment_at(day: time.Date, of_day: time.TimeOfDay) -> Moment { day.at(of_day) - offset }

// A day and a time that were entered are eight hours ahead of UTC, and read back as that day.
pub proof fn keeps_the_day(day: time.Date, of_day: time.TimeOfDay) {
  claim moment_at(day, of_day).micros() == day.at(of_day).micros() - 8 * 3_600_000_000
  claim day_of(moment_at(day, of_day)) == day
}

// For example, "Mon 1 Mar".
pub fn short_day(day: time.Date) -> Text {
  "{weekday_names[day.weekday() - 1]} {day.day} {time.month_names[day.month - 1].first_bytes(3)}"
}

// For example, "Mon 1 Mar 2027".
pub fn day_text(day: time.Date) -> Text { "{short_day(day)} {day.year}" }

// For example, "Mon 1 Mar, 17:05". Seconds are dropped, so a deadline never reads later than it is.
pub fn moment_text(moment: Moment) -> Text {
  "{short_day(day_of(moment))}, {minute_text(time_of(moment))}"
}

// For example, "Mon 1 Mar 2027, 17:05".
pub fn dated_text(moment: Moment) -> Text {
  "{day_text(day_of(moment))}, {minute_text(time_of(moment))}"
}

// For example, "Mon 1 Mar 2027, 17:05", with the seconds if there are any. No two times that can be
// entered read the same.
pub fn exact_text(moment: Moment) -> Text {
  clock = time_of(moment)
  is_whole_minute = clock.second == 0 and clock.ms == 0
  "{day_text(day_of(moment))}, {if is_whole_minute { minute_text(clock) } else { "{clock}" }}"
}

fn minute_text(clock: time.TimeOfDay) -> Text {
  "{clock.hour.zero_pad(2)}:{clock.minute.zero_pad(2)}"
}

test "Singapore's day turns at 16:00 UTC" {
  midnight = time.parse("2027-02-28T16:00:00Z") else never
  expect moment_text(midnight - 1ms) == "Sun 28 Feb, 23:59"
  expect moment_text(midnight) == "Mon 1 Mar, 00:00"
  expect exact_text(midnight - 1ms) == "Sun 28 Feb 2027, 23:59:59.999"
  expect day_text(day_of(midnight)) == "Mon 1 Mar 2027"
  expect moment_at(day_of(midnight), time_of(midnight)) == midnight
}
