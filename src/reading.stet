// Reads an event's DTSTART, RRULE, RDATE and EXDATE lines. That takes two steps, so that a caller
// can see the name of the start's zone before it has to supply one.

import zone { Zone }
import ./clocks { Clocks, own_zone, shown_at }
import ./content_lines { Content, Line }
import ./dates_and_times { DateOrTime, Parsed }
import ./exclusions { Exclusion, is_excluded }
import ./forms { Form }
import ./instants { is_instant }
import ./rules { ParsedRule, Rule }
import ./series { Series, SeriesError }
import ./wall_clock { Second, local_time, second_of, second_on, time_of }

pub type ReadError = missing_start | bad_line(Line, LineProblem)

pub type LineProblem =
  | malformed
  | unknown_line
  | repeated_line
  | unknown_parameter(Text)
  | repeated_parameter(Text)
  | unknown_value_type(Text)
  | bad_value(Text)
  | wrong_value_type(Text)
  | bad_rule(reason: Text)
  | bad_zone_name
  | misplaced_zone
  | other_zone
  | zone_needed
  | second_showing(Text)
  | outside_calendar(Text)

pub ReadError is Shown {
  fn text(self) -> Text {
    match self {
      :missing_start => "an event needs a DTSTART"
      :bad_line(line, problem) => "line {line.number} ({line.text}): {problem}"
    }
  }
}

pub LineProblem is Shown {
  fn text(self) -> Text {
    match self {
      :malformed => "it isn't of the form NAME:VALUE or NAME;KEY=VALUE:VALUE"
      :unknown_line => "only DTSTART, RRULE, RDATE and EXDATE lines can be read"
      :repeated_line => "an event can have only one such line"
      :unknown_parameter(key) => "\"{key}\" isn't a known parameter of this line"
      :repeated_parameter(key) => "{key} is given more than once"
      :unknown_value_type(name) => "VALUE has to be DATE or DATE-TIME, and not \"{name}\""
      :bad_value(value) => "\"{value}\" isn't a valid date or time, written in full"
      :wrong_value_type(value) => "{value} doesn't agree with the line's VALUE"
      :bad_rule(reason) => reason
      :bad_zone_name => forms.zone_name_rule
      :misplaced_zone => "a TZID can't go with a time in UTC, or with a start that's a date"
      :other_zone => "its TZID isn't the start's"
      :zone_needed => "it has a time in UTC, so the time zone of the start is needed"
      :second_showing(value) => "{value} is the second showing of a time that the clocks repeat"
      :outside_calendar(value) => "{value} is outside the years 0 to 9999 on the start's clock"
    }
  }
}

// An event whose lines have been read, but whose times in UTC have yet to be converted.
pub type EventLines {
  pub readonly form: Form,
  start: Second,
  rule: Rule,
  // The line to name if the rule is refused. With no RRULE, it's the start's.
  rule_line: Line,
  // The RDATE and EXDATE lines.
  exceptions: List<Values>,
}

type Values { line: Line, cancels: Bool, zone_name: Text?, values: List<DateOrTime> }

// Accepts any order, either case, LF or CRLF, and blank or folded lines. Anything else that isn't
// understood is refused, since an EXRULE or a RANGE that was skipped would give wrong dates.
pub fn EventLines.parse(text: Str) -> EventLines fails ReadError {
  var start: (Line, Form, Second)? = none, repeats: (Line, ParsedRule)? = none
  var exceptions = List<Values>()
  for line in content_lines.unfold(text) {
    {
      content = line.content() else fail LineProblem.malformed
      match content.name {
        "DTSTART" if start is none => {
          (form, second) = read_start(line, content)
          start = (line, form, second)
        }
        "RRULE" if repeats is none => repeats = (line, read_rule(content))
        "DTSTART" | "RRULE" => fail LineProblem.repeated_line
        "RDATE" | "EXDATE" => exceptions.push(read_values(line, content))
        else => fail LineProblem.unknown_line
      }
    } catch problem {
      fail ReadError.bad_line(line, problem)
    }
  }

  (start_line, form, second) = start else fail ReadError.missing_start
  for given in exceptions {
    if given.zone_name is some(name) and form != :zoned(name) {
      fail ReadError.bad_line(given.line, :other_zone)
    }
  }

  (rule_line, parsed) =
    repeats else (start_line, ParsedRule { rule: rules.once, ends_on_leap_second: false })
  var rule = parsed.rule
  if form == :date {
    for edit given in exceptions { given.values = given.values.map(as_date) }

    // A leap second isn't a way of writing a date, though it's read as its day's last second.
    if rule.end is :until(until) and not parsed.ends_on_leap_second {
      rule.end = :until(as_date(until))
    }
  }

  EventLines { form, start: second, rule, rule_line, exceptions }
}

// Some programs write an all-day event's dates as their first or last second in UTC. Converting
// those to the reader's zone could give the day before or after.
fn as_date(value: DateOrTime) -> DateOrTime {
  :utc(at) = value else return value
  if (at.time.hour, at.time.minute, at.time.second) is (0, 0, 0) | (23, 59, 59) {
    :date(at.date)
  } else {
    value
  }
}

fn read_start(line: Line, content: Content) -> (Form, Second) {
  given = read_values(line, content)
  [value] = given.values else fail LineProblem.bad_value(content.value)
  match value {
    :date(_) if given.zone_name is not none => fail LineProblem.misplaced_zone
    :date(date) => (:date, second_on(date.day_number(), 0))
    :local(start) =>
      (if given.zone_name is some(name) { :zoned(name) } else { :local }, second_of(start))
    :utc(start) => (:utc, second_of(start))
  }
}

fn read_rule(content: Content) -> ParsedRule {
  if content.parameters.first() is some(first) { fail LineProblem.unknown_parameter(first.key) }

  // parse_rule would take another RRULE: from the front of the value.
  rules.parse_rule("RRULE:{content.value}") catch reason { fail LineProblem.bad_rule("{reason}") }
}

fn read_values(line: Line, content: Content) -> Values {
  var zone_name: Text? = none, are_dates: Bool? = none
  for parameter in content.parameters {
    match parameter.key {
      "TZID" if zone_name is none => zone_name = parameter.value
      "VALUE" if are_dates is none => are_dates = is_date_type(parameter.value)
      "TZID" | "VALUE" => fail LineProblem.repeated_parameter(parameter.key)
      else => fail LineProblem.unknown_parameter(parameter.key)
    }
  }

  if zone_name is some(name) and not forms.is_zone_name(name) { fail LineProblem.bad_zone_name }
  values = content.value.split(',').map(word => read_value(word.trim(), are_dates))
  if zone_name is not none and values.any(value => value is :utc(_)) {
    fail LineProblem.misplaced_zone
  }

  Values { line, cancels: content.name == "EXDATE", zone_name, values }
}

fn is_date_type(name: Str) -> Bool {
  match name.upper_ascii() {
    "DATE" => true
    "DATE-TIME" => false
    else => fail LineProblem.unknown_value_type(name)
  }
}

fn read_value(word: Str, is_date: Bool?) -> DateOrTime {
  Parsed { value, is_leap_second } =
    dates_and_times.parse(word.upper_ascii()) else fail LineProblem.bad_value(word)

  // A leap second is read as the second before it. That's the same end, but another occurrence.
  if is_leap_second { fail LineProblem.bad_value(word) }
  if is_date is not none and is_date != (value is :date(_)) {
    fail LineProblem.wrong_value_type(word)
  }

  value
}

// The zone is the one that the start is in. It's needed only for a value or an UNTIL that's in UTC,
// and is ignored if the start is in UTC too.
pub fn EventLines.to_series(self, time_zone: Zone? = none) -> Series fails ReadError {
  claim if succeeds { result.is_in_utc == (@form == :utc) }

  is_in_utc = @form == :utc
  clocks = @clocks_for_values(own_zone(is_in_utc, time_zone))
  var extra_times = List<zone.LocalTime>(), exclusions = List<Exclusion>()
  for given in @exceptions {
    {
      if given.cancels {
        exclusions.extend(given.values.flat_map(value => exclusions_of(value, clocks)))
      } else {
        extra_times.extend(given.values.map(value => local_time(@extra_time(value, clocks))))
      }
    } catch problem {
      fail ReadError.bad_line(given.line, problem)
    }
  }

  Series(@rule, local_time(@start), exclusions, time_zone, extra_times, is_in_utc) catch reason {
    fail ReadError.bad_line(
      @rule_line,
      if reason is SeriesError.zone_needed { :zone_needed } else { :bad_rule("{reason}") },
    )
  }
}

// Returns none if there's no zone, or no value to convert, since some zones are slow to prepare.
fn EventLines.clocks_for_values(self, time_zone: Zone?) -> Clocks? {
  if not @exceptions.any(given => given.values.any(value => value is :utc(_))) { return none }
  Clocks(try time_zone)
}

fn EventLines.extra_time(self, value: DateOrTime, clocks: Clocks?) -> Second {
  claim if succeeds and value is :utc(extra) {
    clocks is some(known) and is_instant(result, second_of(extra), known.time_zone)
  }

  match value {
    :date(date) => second_on(date.day_number(), time_of(@start))
    :local(extra) => second_of(extra)
    :utc(extra) => {
      known = clocks else fail LineProblem.zone_needed
      instant = second_of(extra)
      second = Second.of(shown_at(Moment.from_seconds(instant), known.time_zone))
        else fail LineProblem.outside_calendar("{value}")

      // As a local time, it would mean the first showing.
      if instants.instant_of(second, known) != instant {
        fail LineProblem.second_showing("{value}")
      }

      second
    }
  }
}

fn exclusions_of(value: DateOrTime, clocks: Clocks?) -> List<Exclusion> {
  claim if succeeds and value is :utc(excluded) {
    clocks is some(known) and every second: Second {
      is_excluded(result, second) == is_instant(second, second_of(excluded), known.time_zone)
    }
  }

  match value {
    :date(date) => [:on(date)]
    :local(excluded) => [:at(excluded)]
    :utc(excluded) => {
      known = clocks else fail LineProblem.zone_needed
      instants.seconds_at(second_of(excluded), known).map(second => :at(local_time(second)))
    }
  }
}
