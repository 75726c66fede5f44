// Reads calendar recurrence rules, such as FREQ=MONTHLY;BYDAY=TU,TH;BYSETPOS=-1, and lists their
// dates one at a time, as local times or as instants. It also reads and writes whole events, with
// their extra and excluded times. The rules and the lines are iCalendar's (RFC 5545).

pub module

// Callers pass rules that strangers wrote, so no input may crash a call or keep it running forever.
must not panic
must terminate

import time { Date, TimeOfDay }
import zone { LocalTime }
import ./src/content_lines
import ./src/exclusions
import ./src/forms
import ./src/instant_window
import ./src/occurrences
import ./src/reading
import ./src/rules
import ./src/series

// A rule with a start, and the search for its occurrences.
pub type Series = series.Series
pub type Exclusion = exclusions.Exclusion
pub type Occurrences = occurrences.Occurrences
pub type Next = occurrences.Next
pub type Window = occurrences.Window
pub type InstantWindow = instant_window.InstantWindow
pub type Halves = series.Halves

// The lines that calendars exchange.
pub type EventLines = reading.EventLines
pub type Form = forms.Form
pub type Line = content_lines.Line

// A rule, and the values of its parts.
pub type Rule = rules.Rule
pub type Frequency = rules.Frequency
pub type Weekday = rules.Weekday
pub type Day = rules.Day
pub type End = rules.End
pub type Until = rules.Until
pub type Positive = rules.Positive
pub type WeekNumber = rules.WeekNumber
pub type YearDay = rules.YearDay
pub type MonthDay = rules.MonthDay
pub type SecondOfMinute = rules.SecondOfMinute
pub type Position = rules.Position

// What a rule's parts do.
pub type Part = rules.Part
pub type Role = rules.Role

// What a call can fail with.
pub type Conflict = rules.Conflict
pub type ParseError = rules.ParseError
pub type SeriesError = series.SeriesError
pub type MoveError = series.MoveError
pub type RescheduleError = series.RescheduleError
pub type ReachedHorizon = series.ReachedHorizon
pub type ReadError = reading.ReadError
pub type LineProblem = reading.LineProblem
pub type WriteError = series.WriteError

// Returns a date's midnight, which is the start to use for an event that takes all day.
pub fn start_of(date: Date) -> LocalTime {
  LocalTime { date, time: TimeOfDay { hour: 0, minute: 0, second: 0, ms: 0 } }
}

// Returns a date's last millisecond, which is the horizon that includes all of that day.
pub fn end_of(date: Date) -> LocalTime {
  LocalTime { date, time: TimeOfDay { hour: 23, minute: 59, second: 59, ms: 999 } }
}
