# recurrence

A Stet package that reads calendar recurrence rules, such as `FREQ=MONTHLY;BYDAY=TU,TH;BYSETPOS=-1`, lists their dates one at a time, and splits them so that you can change only the later ones. It has every part of an iCalendar RRULE (RFC 5545), from `SECONDLY` to `YEARLY`, for the years 0 to 9999. Times are local, as `zone.LocalTime`, and the package does no input or output.

Add it to your project, where DIR is this folder:

    stet add DIR calendar/recurrence

```stet
import calendar/recurrence { Rule, Series }
import time { Date }

fn main() {
  start = recurrence.start_of(Date { year: 2027, month: 1, day: 31 })
  horizon = recurrence.end_of(Date { year: 2030, month: 12, day: 31 })
  bills = Series(Rule.parse("FREQ=MONTHLY;COUNT=3"), start)

  // This prints 2027-01-31, 2027-03-31 and 2027-05-31, and then "That's all."
  var search = bills.occurrences()
  loop {
    match search.next(horizon) {
      :found(bill) => Console.print("{bill.date}")
      :ended => return Console.print("That's all.")
      :reached_horizon => return Console.print("There may be more after 2030.")
    }
  }
}
```

[examples/lessons.stet](examples/lessons.stet) cancels one lesson and moves the later ones, and [examples/dates.stet](examples/dates.stet) lists any rule:

    stet run examples/lessons.stet
    stet run examples/dates.stet -- 'FREQ=MONTHLY;BYDAY=FR;BYMONTHDAY=13' 2027-01-01 2030-01-01

## Calls

| Call | What it does |
|-|-|
| `Rule.parse(text)` | Reads a rule, or fails with a `ParseError` or a `Conflict` that says what's wrong. `"{rule}"` writes it again. |
| `Rule { ..rule, by_hour: [18] }` | A rule is plain data, which you can build or change. [src/rules.stet](src/rules.stet) has its fields. |
| `rule.role(:by_day)` | Says whether a part `:adds` candidates, `:filters` them or is `:not_allowed`. |
| `Series(rule, start, exclusions, time_zone)` | Checks a rule, and gives it a start, which has to be a whole second. The last two are optional. An exclusion is `:at(time)` or `:on(date)`. The zone is needed only if `UNTIL` is in UTC, as in `20270301T140000Z`. |
| `series.between(first, last)` | Gives a `for` loop the occurrences between two times, including both. |
| `series.occurrences()` | Begins a search. |
| `search.next(horizon)` | Returns `:found(time)`, `:ended` or `:reached_horizon`. The horizon is included, and you can carry on with a later one. |
| `search.skip_to(time)` | Passes over what's earlier, without listing it. |
| `search.through(last)` | Gives a `for` loop the rest, up to and including a time. |
| `series.split(cut, horizon)` | Returns `earlier`, with what's before the cut, and `later`, with the rest. Each is a series with its own `rule`, `start` and `exclusions`, or none if it's empty. It fails with `ReachedHorizon` if it gets that far without finding the later half's first occurrence or the series' end. |

Searching, skipping and splitting take time for each day that they pass, and not for each second. A rule that never occurs is searched through all 10,000 years in under a second.

[NOTES.md](NOTES.md) says what the package does where calendars disagree.

## What's proved
For any series, and any sequence of calls to `next` and `skip_to` ([src/proved.stet](src/proved.stet)):
- Each occurrence is later than the one before it.
- None is before the start, after the horizon, after an `UNTIL` that's a date or a local time, or at an excluded time or date.
- There are never more than `COUNT`.
- No search or split runs forever, and a rule with no `COUNT` or `UNTIL` is never said to have ended.

Also:
- `Series(…)` succeeds exactly when the rule's BY parts fit its frequency and each other by the RFC's conditions, the start is a whole second, and an `UNTIL` in UTC has a zone.
- `Rule.parse` never panics, and returns only rules whose parts fit together.
- The later half of a split never starts before the cut.

## What's only tested
- That the occurrences are the right dates with none missing, that dates which don't exist use none of the count, and that a series doesn't end early. These are compared with examples from the RFC and with a plain model ([tests/model.tests](tests/model.tests)). [slow/against_dateutil.py](slow/against_dateutil.py) also compares them with python-dateutil.
- That the two halves of a split together give exactly the original occurrences, even after their rules are written as text and read back.
- That a rule's text is read and written correctly, and that an `UNTIL` in UTC is put on the local clock correctly.

Some of the calendar's arithmetic and indexes are checked at run time, and not proved.
