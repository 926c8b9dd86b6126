// Words that both the page and the server's refusals use, and how they write amounts.

pub const day_to_come = "That day hasn't come yet, so there's no water from it."

pub fn milliliters(volume: Int) -> Text { "{volume.with_commas()} mL" }

// Laboratories give the shorter limits in hours, as in "48 hours".
pub fn age_limit(hours: Int) -> Text {
  if hours > 72 and hours % 24 == 0 {
    "{hours / 24} days"
  } else {
    hours.with_noun("hour", "hours")
  }
}

expect milliliters(1250) == "1,250 mL"
expect [1, 72, 96, 100].map(age_limit) == ["1 hour", "72 hours", "4 days", "100 hours"]

// Gives the two largest units, rounded down, as in "2 d 5 h".
pub fn span(length: Duration) -> Text {
  minutes = max(0, length / 1m)
  (days, hours) = (minutes / 1440, minutes / 60 % 24)
  if days > 0 { return "{days} d {hours} h" }
  if hours > 0 { "{hours} h {minutes % 60} min" } else { "{minutes} min" }
}

expect [59s, 59m, 61m, 1439m, 53h].map(span)
  == ["0 min", "59 min", "1 h 1 min", "23 h 59 min", "2 d 5 h"]
