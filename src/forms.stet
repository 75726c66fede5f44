// The ways in which an event's start can be written.

import zone { LocalTime }
import ./content_lines
import ./rules { Until }

pub type Form =
  // 20270301, which means midnight.
  | date
  // 20270301T090000, in no particular zone.
  | local
  // 20270301T090000Z
  | utc
  // 20270301T090000, with a TZID that has this name.
  | zoned(Text)

// Whether a TZID can carry a name. A line has no way to escape these characters.
pub fn is_zone_name(name: Str) -> Bool {
  not name.is_empty() and not name.has('"') and not name.has_controls()
}

// Returns a line that gives a time in this form.
internal fn Form.line(self, line_name: Str, at: LocalTime) -> Text {
  match self {
    :date => "{line_name};VALUE=DATE:{Until.date(at.date)}"
    :local => "{line_name}:{Until.local(at)}"
    :utc => "{line_name}:{Until.utc(at)}"
    :zoned(name) => "{line_name};TZID={content_lines.quoted(name)}:{Until.local(at)}"
  }
}
