// Reads and writes the dates and times in a rule or an event's lines (RFC 5545, sections 3.3.4 and
// 3.3.5).

import time { Date }
import zone { LocalTime }

// These are written as 20270301, 20270301T090000 and 20270301T090000Z.
pub type DateOrTime = date(Date) | local(LocalTime) | utc(LocalTime)

// No wall clock here shows second 60, so a time that was written with it has 59 as its value.
pub data Parsed { value: DateOrTime, is_leap_second: Bool }

// Reads a date or a time that's in upper case.
pub fn parse(word: Str) -> Parsed? {
  // zone.parse lets a space stand for a digit, and would take 202703 1 for March 1.
  if not is_written_in_full(word) { return none }
  if zone.parse(date_format, word) is some(parsed) {
    return Parsed { value: :date(parsed.local_time().date), is_leap_second: false }
  }

  // zone.parse reads a leap second as the next minute, which could let in one more occurrence.
  var digits: Text = word.trim_suffix("Z")
  is_leap_second = digits.ends_with("60")
  if is_leap_second { digits = digits.trim_suffix("60") + "59" }
  at = (try zone.parse(local_format, digits)).local_time()
  Parsed { value: if word.ends_with("Z") { :utc(at) } else { :local(at) }, is_leap_second }
}

fn is_written_in_full(word: Str) -> Bool {
  (date, rest) = word.cut('T')
  are_digits(date, 8)
    and (rest is not some(time_of_day) or are_digits(time_of_day.trim_suffix("Z"), 6))
}

fn are_digits(text: Str, count: Int) -> Bool {
  text.size == count and text.bytes.all(byte => byte.is_digit())
}

const date_format = "%Y%m%d"
const local_format = "%Y%m%dT%H%M%S"
const utc_format = "%Y%m%dT%H%M%SZ"

pub DateOrTime is Shown {
  fn text(self) -> Text {
    match self {
      :date(date) => zone.format(date_format, date.start_of_day())
      :local(at) => zone.format(local_format, at.date.at(at.time))
      :utc(at) => zone.format(utc_format, at.date.at(at.time))
    }
  }
}
