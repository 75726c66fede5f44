// A recurrence rule, what each of its parts does, and which parts fit together. The parts and their
// meanings are those of RFC 5545, section 3.3.10.

part rule_text

import time
import ./dates_and_times { DateOrTime }

pub type Frequency = secondly | minutely | hourly | daily | weekly | monthly | yearly

pub table Weekday | code: Str {
  monday          | "MO"
  tuesday         | "TU"
  wednesday       | "WE"
  thursday        | "TH"
  friday          | "FR"
  saturday        | "SA"
  sunday          | "SU"
}

pub type Positive = Int where it >= 1

// The RFC allows a leap second, 60. No wall clock here shows it, so it's skipped like February 30.
pub type SecondOfMinute = Int where 0 <= it <= 60

// These count from either end, so 1 is the first and -1 is the last.
pub type MonthDay = Int where -31 <= it <= 31 and it != 0
pub type YearDay = Int where -366 <= it <= 366 and it != 0
pub type WeekNumber = Int where -53 <= it <= 53 and it != 0
pub type Position = Int where -366 <= it <= 366 and it != 0

// A value of BYDAY. With `nth`, it's just one such weekday of the month or the year, as in -1FR.
pub data Day { weekday: Weekday, nth: WeekNumber? = none }

// The last time at which a rule may occur: `:date(date)`, which includes all of that day,
// `:local(time)` or `:utc(time)`.
pub type Until = DateOrTime

pub type End = endless | count(Positive) | until(Until)

// An empty list is a part that the rule doesn't have. A list's order and repeats mean nothing.
pub data Rule {
  frequency: Frequency,
  interval: Positive = 1,
  end: End = :endless,
  by_month: List<time.Month> = [],
  by_week_number: List<WeekNumber> = [],
  by_year_day: List<YearDay> = [],
  by_month_day: List<MonthDay> = [],
  by_day: List<Day> = [],
  by_hour: List<time.Hour> = [],
  by_minute: List<time.MinuteOrSecond> = [],
  by_second: List<SecondOfMinute> = [],
  by_position: List<Position> = [],
  week_start: Weekday = :monday,
}

// The rule of an event that doesn't repeat.
pub const once = Rule { frequency: :daily, end: :count(1) }

// The parts that choose among a period's dates and times.
pub table Part   | key: Str {
  by_month       | "BYMONTH"
  by_week_number | "BYWEEKNO"
  by_year_day    | "BYYEARDAY"
  by_month_day   | "BYMONTHDAY"
  by_day         | "BYDAY"
  by_hour        | "BYHOUR"
  by_minute      | "BYMINUTE"
  by_second      | "BYSECOND"
  by_position    | "BYSETPOS"
}

// A part adds candidates if it names something shorter than the period, such as a week's days.
// Otherwise it filters them.
pub type Role = adds | filters | not_allowed

// Why a rule's parts don't fit together. Calendars disagree about what such a rule means, so any
// dates given for it could differ from those that its author sees.
pub type Conflict =
  | wrong_frequency(Part, Frequency)
  | numbered_day_in_short_period
  | numbered_day_in_numbered_week
  | position_alone

pub Conflict is Shown {
  fn text(self) -> Text {
    match self {
      :wrong_frequency(part, frequency) =>
        "{part.key} can't be used with FREQ={frequency.name.upper_ascii()}"
      :numbered_day_in_short_period => "a numbered BYDAY needs FREQ=MONTHLY or FREQ=YEARLY"
      :numbered_day_in_numbered_week => "a numbered BYDAY can't be used with BYWEEKNO"
      :position_alone => "BYSETPOS needs another BY part to choose from"
    }
  }
}

table usual_role(part: Part, frequency: Frequency) -> Role {
  :by_month or :by_week_number or :by_year_day | :yearly                   => :adds
  :by_week_number                      | _                                 => :not_allowed
  :by_year_day                         | :daily or :weekly or :monthly     => :not_allowed
  :by_month_day                        | :weekly                           => :not_allowed
  :by_month_day or :by_day             | :weekly or :monthly or :yearly    => :adds
  :by_hour                             | :secondly or :minutely or :hourly => :filters
  :by_minute                           | :secondly or :minutely            => :filters
  :by_second                           | :secondly                         => :filters
  :by_hour or :by_minute or :by_second | _                                 => :adds
  _                                    | _                                 => :filters
}

// Says what a part does in this rule, or would do if the rule had it.
pub fn Rule.role(self, part: Part) -> Role {
  if part == :by_day and (@has(:by_month_day) or @has(:by_year_day)) { return :filters }
  usual_role(part, @frequency)
}

pub fn Rule.has(self, part: Part) -> Bool {
  match part {
    :by_month => not @by_month.is_empty()
    :by_week_number => not @by_week_number.is_empty()
    :by_year_day => not @by_year_day.is_empty()
    :by_month_day => not @by_month_day.is_empty()
    :by_day => not @by_day.is_empty()
    :by_hour => not @by_hour.is_empty()
    :by_minute => not @by_minute.is_empty()
    :by_second => not @by_second.is_empty()
    :by_position => not @by_position.is_empty()
  }
}

// Returns a reason why the rule's parts don't fit together, or none if they do.
pub fn Rule.conflict(self) -> Conflict? {
  claim (result is none) == @fits_together()

  for part in Part.all {
    if @has(part) and @role(part) == :not_allowed { return :wrong_frequency(part, @frequency) }
  }

  if @by_day.any(day => day.nth is not none) {
    if @frequency is not :monthly | :yearly { return :numbered_day_in_short_period }
    if @has(:by_week_number) { return :numbered_day_in_numbered_week }
  }

  if Part.all.all(part => @has(part) == (part == :by_position)) { return :position_alone }
  none
}

// The RFC's own conditions, one for each of its sentences. They don't use the table of roles.
pub spec fn Rule.fits_together(self) -> Bool {
  has_numbered_day = any day in @by_day { day.nth is not none }
  date_values = @by_month.size + @by_week_number.size + @by_year_day.size + @by_month_day.size
  other_values = @by_day.size + @by_hour.size + @by_minute.size + @by_second.size

  (not has_numbered_day or @frequency is :monthly | :yearly)
    and (not has_numbered_day or @by_week_number.size == 0)
    and (@by_month_day.size == 0 or @frequency != :weekly)
    and (@by_year_day.size == 0 or @frequency is not :daily | :weekly | :monthly)
    and (@by_week_number.size == 0 or @frequency == :yearly)
    and (@by_position.size == 0 or date_values + other_values > 0)
}
