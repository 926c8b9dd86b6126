// The rows that the server saves. A form shows the message that follows each `where`.

pub type UserName = Text
  where not it.is_blank() and it.char_count() <= 100, "Enter a name of up to 100 characters."

pub type Name = Text
  where not it.is_blank() and it.char_count() <= 60, "Enter a name of up to 60 characters."

pub type Caption = Text where it.char_count() <= 120, "Keep this to 120 characters."

// A place in the plant where water is sampled.
pub data Point { name: Name, description: Caption, is_retired: Bool = false }

// Every volume is in whole milliliters.
pub type Volume = Int where 1 <= it <= 50_000, "Enter a whole number of mL, from 1 to 50,000."
pub type Hours = Int where 1 <= it <= 8_760, "Enter a whole number of hours, from 1 to 8,760."
pub type Unit = Text where it.char_count() <= 20, "Keep the unit to 20 characters."

// A test that the laboratory offers. `unit` is that of its results.
pub data Method {
  name: Name,
  volume: Volume,
  max_age_hours: Hours,
  unit: Unit,
  is_retired: Bool = false,
}
