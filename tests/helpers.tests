import recurrence { EventLines, Exclusion, Rule, Series }
import time { Date, TimeOfDay }
import zone { LocalTime, Offset, Zone }
import ./model { moment }

pub const end_of_time = recurrence.end_of(Date { year: 9999, month: 12, day: 31 })

// Reads a time such as 2027-03-01T09:00, or a date alone, which means midnight.
pub fn at(text: Str) -> LocalTime {
  (zone.parse_iso8601(text) else panic("a test's times are valid")).local_time()
}

pub fn time_of_day(text: Str) -> TimeOfDay {
  TimeOfDay.parse(text) else panic("a test's times are valid")
}

pub fn new_york() -> Zone {
  zone.parse_posix("EST5EDT,M3.2.0,M11.1.0") else panic("this zone is valid")
}

pub fn tokyo() -> Zone { zone.parse_posix("JST-9") else panic("this zone is valid") }

pub type HoursAhead = Int where -12 <= it <= 14

// Returns a zone whose clocks never change.
pub fn fixed_zone(hours_ahead: HoursAhead) -> Zone {
  Zone.from_changes(Offset { seconds: 3600 * hours_ahead, name: "MINE" }, [])
}

// Reads several times in 2027, such as "03-01T09:00 03-08T09:00".
pub fn times(text: Str) -> List<LocalTime> { text.words().map(word => at("2027-{word}")) }

// Reads several instants in 2027, as UTC shows them.
pub fn utc(text: Str) -> List<Moment> { times(text).map(moment) }

pub fn series_of(
  rule: Str,
  start: Str,
  take exclusions: List<Exclusion> = [],
  extras: Str = "",
) -> Series {
  Series(Rule.parse(rule), at(start), exclusions, extra_times: times(extras))
}

// Lists the first occurrences of a series, up to a number of them.
pub fn first(series: Series, most: Int, horizon: LocalTime = end_of_time) -> List<LocalTime> {
  var search = series.occurrences(), found = List<LocalTime>()
  while found.size < most and search.next(horizon) is :found(occurrence) { found.push(occurrence) }
  found
}

// Reads an event's lines, and lists its first few occurrences.
pub fn listed(text: Str, time_zone: Zone? = none) -> List<LocalTime> {
  first(EventLines.parse(text).to_series(time_zone), 9)
}

// Lists a series' instants. A range can be given as times in 2027, as UTC shows them.
pub fn rings(series: Series, time_zone: Zone, from: Str = "", to: Str = "") -> List<Moment> {
  (earliest, latest) =
    (utc(from).first() else Moment.epoch(), utc(to).first() else moment(end_of_time))
  series.instants_between(time_zone, earliest, latest).list()
}

// Makes a series again from all of its parts, as a program would that had saved them, and checks
// that it's the same.
pub fn rebuilt(saved: Series, time_zone: Zone? = none) -> Series {
  loaded = Series(
    Rule.parse(saved.rule.text()),
    saved.start,
    saved.exclusions,
    time_zone,
    saved.extra_times,
    saved.is_in_utc,
  )
  expect loaded == saved
  loaded
}

pub fn dates(occurrences: [LocalTime]) -> Text {
  occurrences.map(occurrence => occurrence.date.text()).join(" ")
}
