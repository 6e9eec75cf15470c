// A time of day with its offset from UTC. It's kept as text, so that it's shown as it was posted.

pub type LocalTime = Text
  where after_utc_midnight(it) is not none,
    "must be a time and an offset from -12:00 to +14:00, such as 08:00+01:00"

// How long after its date began in UTC this time comes, which may be negative or more than a day.
// Returns none if the text isn't a LocalTime.
pub fn after_utc_midnight(text: [u8]) -> Duration? {
  if text.size != 11 { return none }
  clock = try hours_and_minutes(text[..5])
  offset = try hours_and_minutes(text[6..])
  match text[5] {
    '+' if offset <= 14h => clock - offset
    '-' if offset <= 12h => clock + offset
    else => none
  }
}

// Reads 00:00 to 23:59.
fn hours_and_minutes(text: [u8]) -> Duration? {
  [_, _, ':', _, _] = text else return none
  hours = try text[..2].parse_digits(10)
  minutes = try text[3..].parse_digits(10)
  if hours < 24 and minutes < 60 { 1h * Int(hours) + 1m * Int(minutes) } else { none }
}
