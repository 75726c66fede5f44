// Reads and writes a rule's text, such as FREQ=WEEKLY;COUNT=10;BYDAY=TU,TH.

part of rules

pub type ParseError =
  | missing_frequency
  | unknown_part(Text)
  | repeated_part(Text)
  | bad_value(key: Text, value: Text)
  | count_with_until

pub ParseError is Shown {
  fn text(self) -> Text {
    match self {
      :missing_frequency => "a rule needs a FREQ"
      :unknown_part(key) => "\"{key}\" isn't a known part of a rule"
      :repeated_part(key) => "{key} is given more than once"
      :bad_value(key, value) => "\"{value}\" isn't a valid value for {key}"
      :count_with_until => "a rule can't have both COUNT and UNTIL"
    }
  }
}

// Reads a rule, and checks that its parts fit together. It accepts either case, any order of parts,
// a leading "RRULE:", spaces around values and a spare semicolon, which all have just one meaning.
pub fn Rule.parse(text: Str) -> Rule fails ParseError | Conflict {
  claim never panics
  claim if succeeds { result.fits_together() }

  parse_rule(text).rule
}

// A rule, and the one thing about its text that it doesn't keep but an event's reader needs.
internal data ParsedRule { rule: Rule, ends_on_leap_second: Bool }

internal fn parse_rule(text: Str) -> ParsedRule fails ParseError | Conflict {
  claim if succeeds { result.rule.fits_together() }

  upper = text.trim().upper_ascii()
  var rule = Rule { frequency: :yearly }, keys = Set<Text>(), ends_on_leap_second = false
  for part in upper.trim_prefix("RRULE:").split(';') {
    if part.is_blank() { continue }
    (name, value) = part.cut('=')
    key = name.trim()
    if keys.has(key) { fail ParseError.repeated_part(key) }
    keys.add(key)
    if key == "UNTIL" {
      until = read_one(key, value else "", dates_and_times.parse)
      rule.end = :until(until.value)
      ends_on_leap_second = until.is_leap_second
    } else {
      rule.set_part(key, value else "")
    }
  }

  if not keys.has("FREQ") { fail ParseError.missing_frequency }
  if keys.has("COUNT") and keys.has("UNTIL") { fail ParseError.count_with_until }
  if rule.conflict() is some(conflict) { fail conflict }
  ParsedRule { rule, ends_on_leap_second }
}

fn Rule.set_part(edit self, key: Str, text: Str) {
  match key {
    "FREQ" => @frequency = read_one(key, text, word => Frequency.from_name(word.lower_ascii()))
    "INTERVAL" => @interval = read_one(key, text, word => Positive.of(try word.to_int()))
    "COUNT" => @end = :count(read_one(key, text, word => Positive.of(try word.to_int())))
    "BYMONTH" => @by_month = read_list(key, text, word => time.Month.of(try word.to_int()))
    "BYWEEKNO" => @by_week_number = read_list(key, text, word => WeekNumber.of(try word.to_int()))
    "BYYEARDAY" => @by_year_day = read_list(key, text, word => YearDay.of(try word.to_int()))
    "BYMONTHDAY" => @by_month_day = read_list(key, text, word => MonthDay.of(try word.to_int()))
    "BYDAY" => @by_day = read_list(key, text, read_day)
    "BYHOUR" => @by_hour = read_list(key, text, word => time.Hour.of(try word.to_int()))
    "BYMINUTE" =>
      @by_minute = read_list(key, text, word => time.MinuteOrSecond.of(try word.to_int()))
    "BYSECOND" => @by_second = read_list(key, text, word => SecondOfMinute.of(try word.to_int()))
    "BYSETPOS" => @by_position = read_list(key, text, word => Position.of(try word.to_int()))
    "WKST" => @week_start = read_one(key, text, read_weekday)
    // A part such as RSCALE or SKIP changes the dates, so ignoring it would give wrong ones.
    else => fail ParseError.unknown_part(key)
  }
}

fn read_one<T: Plain>(key: Str, text: Str, read_value: fn(Str) -> T?) -> T {
  word = text.trim()
  read_value(word) else fail ParseError.bad_value(key, word)
}

fn read_list<T: Plain>(key: Str, text: Str, read_value: fn(Str) -> T?) -> List<T> {
  text.split(',').map(word => read_one(key, word, read_value))
}

fn read_weekday(code: Str) -> Weekday? { Weekday.all.first_where(weekday => weekday.code == code) }

fn read_day(word: Str) -> Day? {
  weekday = try read_weekday(word.last_bytes(2))
  number = word.trim_suffix(weekday.code)
  if number.is_empty() { return Day { weekday } }
  Day { weekday, nth: try WeekNumber.of(try number.to_int()) }
}

pub Day is Shown {
  fn text(self) -> Text {
    if @nth is some(nth) { "{nth}{@weekday.code}" } else { @weekday.code }
  }
}

// A rule prints as the value of an RRULE, without the parts that have their defaults.
pub Rule is Shown {
  fn text(self) -> Text {
    var out = "FREQ={@frequency.name.upper_ascii()}"
    if @interval != 1 { out.add(";INTERVAL={@interval}") }
    match @end {
      :endless => {}
      :count(count) => out.add(";COUNT={count}")
      :until(until) => out.add(";UNTIL={until}")
    }

    write_list(edit out, :by_month, @by_month)
    write_list(edit out, :by_week_number, @by_week_number)
    write_list(edit out, :by_year_day, @by_year_day)
    write_list(edit out, :by_month_day, @by_month_day)
    write_list(edit out, :by_day, @by_day)
    write_list(edit out, :by_hour, @by_hour)
    write_list(edit out, :by_minute, @by_minute)
    write_list(edit out, :by_second, @by_second)
    write_list(edit out, :by_position, @by_position)
    if @week_start != :monday { out.add(";WKST={@week_start.code}") }
    out
  }
}

fn write_list<T: Shown>(edit out: Text, part: Part, values: [T]) {
  if not values.is_empty() {
    out.add(";{part.key}={values.map(value => "{value}").join(",")}")
  }
}
