// The ways in which an event's start can be written.

import zone { LocalTime }
import ./content_lines
import ./dates_and_times { DateOrTime }

pub type Form =
  // 20270301, which means midnight.
  | date
  // 20270301T090000, in no particular zone.
  | local
  // 20270301T090000Z
  | utc
  // 20270301T090000, with a TZID that has this name.
  | zoned(Text)

// Whether a TZID can carry a name. A line has no way to escape these characters.
pub fn is_zone_name(name: Str) -> Bool {
  not name.is_empty() and not name.has('"') and not name.has_controls()
}

// The reason for refusing any other name, in reading or in writing.
pub const zone_name_rule = "a TZID can't be empty, or have a double quote or a control character"

// Returns a line that gives a time in this form.
internal fn Form.line(self, line_name: Str, at: LocalTime) -> Text {
  match self {
    :date => "{line_name};VALUE=DATE:{DateOrTime.date(at.date)}"
    :local => "{line_name}:{DateOrTime.local(at)}"
    :utc => "{line_name}:{DateOrTime.utc(at)}"
    :zoned(name) => "{line_name};TZID={content_lines.quoted(name)}:{DateOrTime.local(at)}"
  }
}
