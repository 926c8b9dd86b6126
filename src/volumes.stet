// Every volume is in whole milliliters. The page needs these types, so they're apart from
// contents.stet, which a release refuses to build into a page: its guards are proved from claims.
pub type Volume = Int where 1 <= it <= 50_000, "Enter a whole number of mL, from 1 to 50,000."
pub type Amount = Int where 0 <= it <= 50_000, "Enter a whole number of mL, from 0 to 50,000."
