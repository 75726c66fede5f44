// Reads calendar recurrence rules, such as FREQ=MONTHLY;BYDAY=TU,TH;BYSETPOS=-1, and lists their
// dates one at a time. The rules are iCalendar's (RFC 5545), and the times are local.

pub module

import ./src/rules

// A rule, and the values of its parts.
pub type Rule = rules.Rule
pub type Frequency = rules.Frequency
pub type Weekday = rules.Weekday
pub type Day = rules.Day
pub type End = rules.End
pub type Until = rules.Until
pub type Positive = rules.Positive
pub type WeekNumber = rules.WeekNumber
pub type YearDay = rules.YearDay
pub type MonthDay = rules.MonthDay
pub type SecondOfMinute = rules.SecondOfMinute
pub type Position = rules.Position

// What a rule's parts do.
pub type Part = rules.Part
pub type Role = rules.Role

// What a call can fail with.
pub type Conflict = rules.Conflict
pub type ParseError = rules.ParseError
