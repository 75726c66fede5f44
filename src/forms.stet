// The ways in which an event's start can be written.

pub type Form =
  // 20270301, which means midnight.
  | date
  // 20270301T090000, in no particular zone.
  | local
  // 20270301T090000Z
  | utc
  // 20270301T090000, with a TZID that has this name.
  | zoned(Text)

// Whether a TZID can carry a name. A line has no way to escape these characters.
pub fn is_zone_name(name: Str) -> Bool {
  not name.is_empty() and not name.has('"') and not name.has_controls()
}
