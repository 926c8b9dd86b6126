// How amounts are written, on the page and in the server's refusals.

pub fn milliliters(volume: Int) -> Text { "{volume.with_commas()} mL" }

// Laboratories give the shorter limits in hours, as in "48 hours".
pub fn age_limit(hours: Int) -> Text {
  if hours > 72 and hours % 24 == 0 {
    "{hours / 24} days"
  } else {
    hours.with_noun("hour", "hours")
  }
}

expect milliliters(1250) == "1,250 mL"
expect [1, 72, 96, 100].map(age_limit) == ["1 hour", "72 hours", "4 days", "100 hours"]
