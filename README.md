# recurrence

This Stet package lists the dates of repeating events, for calendars, billing tools and reminder apps. It reads every part of an iCalendar recurrence rule (RFC 5545, section 3.3.10), such as `FREQ=MONTHLY;BYDAY=TU,TH;BYSETPOS=-1`. It can also change a series of events, and read and write the lines that calendars exchange. It does no input or output.

## Listing dates
Add the package to your project, where DIR is this folder:

    stet add DIR calendar/recurrence

A `Series` is a rule with a local start. Ask it for one occurrence at a time, and give it a horizon, which is the latest time to look at.

```stet
import calendar/recurrence { Rule, Series }
import time { Date }

fn main() {
  start = recurrence.start_of(Date { year: 2027, month: 1, day: 31 })
  horizon = recurrence.end_of(Date { year: 2030, month: 12, day: 31 })
  bills = Series(Rule.parse("FREQ=MONTHLY;COUNT=3"), start)

  var search = bills.occurrences()
  loop {
    match search.next(horizon) {
      :found(bill) => Console.print("{bill.date}")
      :ended => return Console.print("That's all.")
      :reached_horizon => return Console.print("There may be more after 2030.")
    }
  }
}
```

February and April have no 31st, so this prints:

```text
2027-01-31
2027-03-31
2027-05-31
That's all.
```

After `:reached_horizon`, you can carry on with a later horizon. `search.skip_to(time)` passes over earlier occurrences, and `series.between(first, last)` gives a range of them to a `for` loop.

`Series(rule, start, exclusions, time_zone, extra_times, is_in_utc)` has four optional parts:
- An exclusion, `:at(time)` or `:on(date)`, cancels occurrences. They still use up the rule's `COUNT`.
- The zone is needed only if the rule's `UNTIL` is in UTC and the series isn't.
- Extra times occur besides the rule's, whatever its start, its end and its count.
- A series that `is_in_utc` ignores any zone that you pass as its own.

To save a series, keep its rule as text, which `"{series.rule}"` gives, and its other parts. When you build a series from another's parts, pass all of them.

## Setting timers
To get instants instead of local times, pass the series' zone.

```stet
import calendar/recurrence { Rule, Series }
import time { Date, TimeOfDay }
import tzdata
import zone { LocalTime }

fn main() {
  new_york = tzdata.load("America/New_York") else panic("this zone exists")
  date = Date { year: 2027, month: 3, day: 1 }
  start = LocalTime { date, time: TimeOfDay { hour: 9, minute: 0, second: 0, ms: 0 } }
  reminders = Series(Rule.parse("FREQ=WEEKLY;COUNT=3"), start)

  now = date.start_of_day()
  for instant in reminders.instants_between(new_york, now, now + 30 * 24h) {
    Console.print("{instant}")
  }
}
```

The clocks go forward before the third reminder, so this prints:

```text
2027-03-01T14:00:00.000Z
2027-03-08T14:00:00.000Z
2027-03-15T13:00:00.000Z
```

A time that the clocks show twice means the first, and one that they skip has the offset from before the jump.

## Changing, reading and writing a series

| Call | What it does |
|-|-|
| `series.split(cut, horizon)` | It divides a series in two, so that you can change only the later half. |
| `series.moved_to(time_of_day, time_zone)` | It gives the same dates another time of day. |
| `series.rescheduled(old_time, new_time)` | It takes one occurrence to another time. Swap the two times to undo it. |
| `EventLines.parse(text)` | It reads `DTSTART`, `RRULE`, `RDATE` and `EXDATE` lines, and gives the start's `form`. |
| `lines.to_series(time_zone)` | It makes their series, which is in UTC if the start is. |
| `series.to_lines(form, time_zone)` | It writes those lines, with an end that suits the form. |

[examples/lessons.stet](examples/lessons.stet) splits and moves a series, and [examples/put_off.stet](examples/put_off.stet) reads, reschedules and writes one. [examples/dates.stet](examples/dates.stet) lets you try a rule:

    stet run examples/lessons.stet
    stet run examples/put_off.stet
    stet run examples/dates.stet -- 'FREQ=MONTHLY;BYDAY=FR;BYMONTHDAY=13' 2027-01-01 2030-01-01

`stet doc recurrence.stet -v` describes every call, and [NOTES.md](NOTES.md) says what the package does where calendars disagree.

## Limits
Times and zones have these limits:
- Occurrences are whole seconds, in the years 0 to 9999. Near the end of 9999, a move or a write can be refused because no end can be written. That can also happen early in the year 0, or where the clocks jump.
- Instants follow the wall clock, so an hourly series has a gap of two hours when the clocks go back. When they go forward, two occurrences can share one instant.
- A series doesn't keep its zone unless it's in UTC, so always pass the one that it was made with. With another, its instants can be hours off, though its rule still stops where it did.

Changing a series has these:
- Moving a half that has only extra times moves the first of them.
- No call moves a series to another day. If you change its start yourself, move its exclusions and its `UNTIL` too, or a canceled occurrence can come back and the last one can be lost.

Reading and writing have these:
- A date as the start doesn't override `BYHOUR` or a frequency such as `HOURLY`, though RFC 5545 says to ignore `BYHOUR` there.
- An extra date takes the start's time, even if `BYHOUR` gives the rule another.
- When the start is a date, a value that ends in `T000000Z` or `T235959Z` is read as the date that's written. That's a guess, which can be a day off if its writer meant the instant. Other times in UTC are converted to the zone that you pass, which has to be the writer's.
- Writing converts only the end. In the UTC form, 09:00 is written as `T090000Z`, whatever zone it was in.
- If a series in UTC is written beside a `TZID` with no zone passed, its `UNTIL` in UTC isn't checked, and may give other occurrences there.
- Beside a start with a time, an excluded date is written as the times that it cancels. If there are more than 24, it stays a date, which some programs take to cancel only midnight.

Some calls can be slow:
- Searching, skipping and splitting take time for each day that they pass. Searching all 10,000 years for a rule that never occurs usually takes about a tenth of a second. The slowest that we know takes 0.8 to 1.4 seconds, and is `FREQ=WEEKLY;BYDAY=MO` with all 730 positions that it can't have. A move has no horizon, so it can take as long.
- Writing a `FREQ=SECONDLY` end that has to be adjusted at a change of the clocks takes about 0.3 seconds.
- In a zone that keeps summer time all year, a call that uses the zone takes a few milliseconds more.

A program's own `must not panic` doesn't accept this package's proof, so use `must only panic explicitly` where you call it.

## What's proved
[src/meaning.stet](src/meaning.stet) says which times a rule describes, as a plain test of each second. A series' occurrences are those times from its start to its end, and its extra times, all without its exclusions. The following is proved against that, taking the claims of Stet's `time` and `zone` as given. [src/proved.stet](src/proved.stet) has the main claims in a caller's terms.

- **Making a series** succeeds exactly when the rule's parts fit together by the RFC's conditions, the start and the extra times are whole seconds, and any zone that's needed is there. `Rule.parse` returns only rules whose parts fit.
- **A search** gives the earliest occurrence that you haven't been given or skipped, so none comes twice. It says `:ended` only if none is left, and `:reached_horizon` only if none is due by the horizon. `between` gives exactly those in its range, in order.
- **The rule** gives nothing before its start, after its end or beyond its count, and a date that doesn't exist uses none of the count. Nothing occurs at an excluded time.
- **An instant** is given exactly when it's in the range and an occurrence has it. Instants come in order, once each.
- **A split** puts exactly the occurrences before the cut in one half, and the rest in the other. It fails exactly when it gets to the horizon without finding the rule's next occurrence or its end, whatever extra times there are.
- **A move** takes exactly the occurrences at the rule's time of day to the new one, and leaves the others. The end keeps its form, and a count or a date is unchanged. It's refused exactly when the new time isn't a whole second, the rule hasn't exactly one time of day, a needed zone is missing, no end of that form gives the same dates, or two occurrences would become one.
- **Rescheduling** takes away exactly the old occurrence and adds exactly the new one, and leaves the rule and the start as they were. It's refused exactly when the old time isn't an occurrence, or the new one already is, isn't a whole second, or is on an excluded date without being the one time that the date cancels.
- **A series in UTC** has the same instants whatever zone you pass, and stays in UTC when it's split, moved or rescheduled.
- **The end that's chosen for writing** suits the form. If it's converted, it gives the same occurrences, and converting is refused exactly when a needed zone is missing or no end would do. The times that replace an excluded date cancel just what it did.
- **Converting from UTC** in reading keeps an extra time's instant, and makes an exclusion cancel exactly the local times that have its instant.
- **No call** panics or runs forever, whatever the rule or the text. That doesn't cover running out of memory, or say how long a call takes.

## What's only tested
- Tests check that src/meaning.stet is a right reading of the RFC, against the RFC's examples and a separate model, [tests/model.tests](tests/model.tests). [slow/against_dateutil.py](slow/against_dateutil.py) also compares the package with python-dateutil.
- Reading and writing text is only tested. That includes which zone is used in reading, what's refused and why, and that a series has the same occurrences when it's written and read back, or made again from its parts.
- Where several would give the right occurrences, it's only tested which rule, exclusions and extra times a changed series gets, which start a moved one gets, and that a new end is the nearest.
- Speed is only tested, with large events and unusual zones. The times above were measured by hand.
