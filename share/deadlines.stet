// A deadline that's this near stands out on the page, and is counted on the laboratory's desk.
pub const soon_hours = 4

pub fn is_soon(time_left: Duration) -> Bool { time_left < 1h * soon_hours }
