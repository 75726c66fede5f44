import recurrence { Exclusion, Rule, Series }
import time { Date }
import zone { LocalTime, Zone }

pub const end_of_time = recurrence.end_of(Date { year: 9999, month: 12, day: 31 })

// Reads a time such as 2027-03-01T09:00, or a date alone, which means midnight.
pub fn at(text: Str) -> LocalTime {
  (zone.parse_iso8601(text) else panic("a test's times are valid")).local_time()
}

pub fn new_york() -> Zone {
  zone.parse_posix("EST5EDT,M3.2.0,M11.1.0") else panic("this zone is valid")
}

pub fn tokyo() -> Zone { zone.parse_posix("JST-9") else panic("this zone is valid") }

// Reads several times in 2027, such as "03-01T09:00 03-08T09:00".
pub fn times(text: Str) -> List<LocalTime> { text.words().map(word => at("2027-{word}")) }

pub fn series_of(
  rule: Str,
  start: Str,
  take exclusions: List<Exclusion> = [],
  extras: Str = "",
) -> Series {
  Series(Rule.parse(rule), at(start), exclusions, extra_times: times(extras))
}

// Lists the first occurrences of a series, up to a number of them.
pub fn first(series: Series, most: Int, horizon: LocalTime = end_of_time) -> List<LocalTime> {
  var search = series.occurrences(), found = List<LocalTime>()
  while found.size < most and search.next(horizon) is :found(occurrence) { found.push(occurrence) }
  found
}

pub fn dates(occurrences: [LocalTime]) -> Text {
  occurrences.map(occurrence => occurrence.date.text()).join(" ")
}
