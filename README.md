# recurrence

A Stet package that reads calendar recurrence rules, such as `FREQ=MONTHLY;BYDAY=TU,TH;BYSETPOS=-1`, lists their dates one at a time, splits them so that you can change only the later ones, and moves them to another time of day. A series can have extra times and rescheduled occurrences, and can be read from and written as the `DTSTART`, `RRULE`, `RDATE` and `EXDATE` lines that calendars exchange. It has every part of an iCalendar RRULE (RFC 5545), from `SECONDLY` to `YEARLY`, for the years 0 to 9999. Times are local, as `zone.LocalTime`, and one call gives them as instants. The package does no input or output.

Add it to your project, where DIR is this folder:

    stet add DIR calendar/recurrence

```stet
import calendar/recurrence { Rule, Series }
import time { Date }

fn main() {
  start = recurrence.start_of(Date { year: 2027, month: 1, day: 31 })
  horizon = recurrence.end_of(Date { year: 2030, month: 12, day: 31 })
  bills = Series(Rule.parse("FREQ=MONTHLY;COUNT=3"), start)

  // This prints 2027-01-31, 2027-03-31 and 2027-05-31, and then "That's all."
  var search = bills.occurrences()
  loop {
    match search.next(horizon) {
      :found(bill) => Console.print("{bill.date}")
      :ended => return Console.print("That's all.")
      :reached_horizon => return Console.print("There may be more after 2030.")
    }
  }
}
```

To set timers, ask for the occurrences between two instants, in the series' zone. This is from [examples/reminders.stet](examples/reminders.stet), where `start` is 2027-03-01T09:00 and `now` is earlier that day:

```stet
new_york = tzdata.load("America/New_York") else panic("this zone exists")
reminders = Series(Rule.parse("FREQ=WEEKLY;COUNT=3"), start)

// These are 14:00 in UTC on March 1 and 8, and 13:00 on March 15, after the clocks go forward.
for instant in reminders.instants_between(new_york, now, now + 30 * 24h) {
  Console.print("{instant}")
}
```

[examples/lessons.stet](examples/lessons.stet) cancels two lessons and moves the later ones, [examples/put_off.stet](examples/put_off.stet) reads an event, reschedules one lesson and writes it out, and [examples/dates.stet](examples/dates.stet) lists any rule that needs no time zone:

    stet run examples/reminders.stet
    stet run examples/lessons.stet
    stet run examples/put_off.stet
    stet run examples/dates.stet -- 'FREQ=MONTHLY;BYDAY=FR;BYMONTHDAY=13' 2027-01-01 2030-01-01

## Calls

| Call | What it does |
|-|-|
| `Rule.parse(text)` | Reads a rule, or fails with a `ParseError` or a `Conflict` that says what's wrong. `"{rule}"` writes it again. |
| `Rule { ..rule, interval: 2 }` | A rule is plain data, which you can build or change. [src/rules.stet](src/rules.stet) has its fields. |
| `rule.role(:by_day)` | Says whether a part `:adds` candidates, `:filters` them or is `:not_allowed`. |
| `Series(rule, start, exclusions, time_zone, extra_times, is_in_utc)` | Checks a rule, and gives it a start, which has to be a whole second. The last four are optional. An exclusion is `:at(time)` or `:on(date)`. The zone is needed only if `UNTIL` is in UTC, as in `20270301T140000Z`. Extra times are whole seconds, in any order. Exclusions cancel them, but the start, the end and the count bound only the rule's own times. A series that `is_in_utc` needs no zone, and its instants and its moves ignore one. |
| `series.between(first, last)` | Gives a `for` loop the occurrences between two times, including both. |
| `series.instants_between(time_zone, first, last)` | Gives a `for` loop the occurrences between two instants, including both, as `Moment`s. To take just one, call its `next()`. The zone is the start's. A time that the clocks show twice means the first, and one that they skip has the offset from before the jump. The instants are in order, and one that two occurrences share is given once. |
| `series.occurrences()` | Begins a search. It can't be copied, so begin another to go through the occurrences again. |
| `search.next(horizon)` | Returns `:found(time)`, `:ended` or `:reached_horizon`. The horizon is included, and you can carry on with a later one. |
| `search.skip_to(time)` | Passes over what's earlier, without listing it. |
| `search.through(last)` | Gives a `for` loop the rest, up to and including a time, and uses up the search. To carry on afterward, call `next` instead. |
| `series.split(cut, horizon)` | Returns `earlier`, with what's before the cut, and `later`, with the rest. Each is a series with its own `rule`, `start`, `exclusions` and `extra_times`, or none if it's empty. It fails with `ReachedHorizon` if it gets that far without finding the rule's next occurrence or its end, whatever extra times there are. |
| `series.moved_to(time_of_day, time_zone)` | Returns a series with exactly the same dates, at another time of day. Its exclusions move with it, and its end keeps its form. Extra times move if they're at the old time, and otherwise stay. The zone is needed only if `UNTIL` is in UTC and the series isn't. It fails with a `MoveError` if the time isn't a whole second, the rule hasn't exactly one time of day, no end of that form gives the same dates, or two occurrences would become one. |
| `series.rescheduled(old_time, new_time)` | Returns a series with one occurrence at another time, which may be a canceled one. Swap the two to undo it. The new time may be on an excluded date if it's the one time that the date cancels, extra or not, and that date is then no longer excluded. It fails with a `RescheduleError` if the old time isn't an occurrence, or the new one already is, isn't a whole second or is any other time on an excluded date. |
| `EventLines.parse(text)` | Reads an event's lines, or fails with a `ReadError` that names the line and the reason. Its `form` is the start's: `:date`, `:local`, `:utc` or `:zoned(name)`. |
| `lines.to_series(time_zone)` | Returns that event's series, or fails with a `ReadError`. The zone is the start's, and is needed only if a value or `UNTIL` is in UTC and the start isn't. If the start is, the series `is_in_utc`. |
| `series.to_lines(form, time_zone)` | Writes the lines, with CRLF and folded at 75 bytes. The form says which clock the times are on, and doesn't convert them. The end is converted to suit the start: a date in the date form, a local time in the local form, and UTC in the other two. A date means its last second. The zone is needed only for an end that goes from UTC, or to UTC beside a `TZID`. It fails with a `WriteError` if that zone is missing, no suitable end gives the same occurrences, or the form or its name can't carry the series. |

When the start is a date, an end, an exclusion or an extra time that ends in `T000000Z` or `T235959Z` is read as the date that's written, and needs no zone. Any other time in UTC is converted to your zone. Such lines are ambiguous, and this rule is only a guess at what was meant. If their writer did mean that instant, the date can be a day off: `T235959Z` is already the next morning in Tokyo. And if it converted its own midnight, as in `T150000Z` from Tokyo, you have to pass the writer's zone to get the right date.

In a form with a time, an excluded date is written as each time that it cancels, extra or not, which may be none. If there are more than 24, it stays a date, which some programs take to cancel only midnight.

Moving a series to another day is up to you. If you do that, or change its time without `moved_to`, move its exclusions and its `UNTIL` too. Otherwise a canceled occurrence can come back, and the last one can be lost. If you build a series from another's parts, pass its `extra_times` and `is_in_utc` too.

Searching, skipping and splitting take time for each day that they pass, and not for each second. A rule that never occurs is searched through all 10,000 years in under a second. A move searches for a new start only if the old one was later in the day than the rule's time, and has no horizon. Beginning a search sorts the extra times, and rescheduling begins up to five. Getting to a first instant costs what skipping does. Near a change of the clocks it also goes through the occurrences in the time that's skipped or repeated, which takes about 2 ms for an hour of `FREQ=SECONDLY`. Writing an end that has to change there goes through a month of the rule's times. In a zone that keeps summer time all year, a call that uses the zone takes a few milliseconds more, however many times it converts.

[NOTES.md](NOTES.md) says what the package does where calendars disagree.

## What's proved
[src/meaning.stet](src/meaning.stet) says which times a rule describes, as a plain test of each second of the calendar. A series' occurrences are those times, from its start to its end, and its extra times, all without its exclusions. The search, its instants, the split, the move and rescheduling are proved against that, and [src/proved.stet](src/proved.stet) has the claims in a caller's terms.

Unless it's in UTC, a series doesn't keep its zone, and nothing checks the one that you pass to `instants_between`, `moved_to` or `to_lines`. Pass the zone that the series was made with. With any other, the instants can be hours off, and after an `UNTIL` in UTC.

For any series, and any sequence of calls to `next` and `skip_to`:
- `next` gives the earliest occurrence that you haven't been given or skipped. It says `:ended` only if none is left, and `:reached_horizon` only if none is due by the horizon.
- It doesn't say `:reached_horizon` if the rule has reached its count or its end date by the horizon, and no extra time remains. A rule with no `COUNT` or `UNTIL` is never said to have ended.
- Each occurrence is later than the one before it, so nothing happens twice.
- None is after the horizon, or at an excluded time or date. Only extra times are before the start, or after an `UNTIL` that's a date or a local time.
- Apart from extra times, there are never more than `COUNT`. Only the times that the rule describes use it up, including excluded and skipped ones, so a date that doesn't exist uses none.
- Only extra times are after an `UNTIL` in UTC, whichever zone the series is made with. The rule stops exactly at the first time that it describes whose instant is after that end. A time that the clocks show twice means the first, and one that they skip has the offset from before the jump.

For any range of instants, in any zone:
- An instant is given exactly when it's within the range and an occurrence has it.
- Each is later than the one before it, so none is given twice. When the clocks go forward, two occurrences can share an instant, so there may be fewer instants than occurrences.
- Each local time has exactly one instant in a zone. It's the one that's compared with an `UNTIL` in UTC.
- A series that's in UTC has just its occurrences as UTC shows them, whatever zone you pass. Its halves are in UTC too, and so is what a move or a rescheduling returns.

For any split:
- The earlier half has exactly the occurrences before the cut, and the later half has exactly the rest. Each starts on the rule's first occurrence on its side, or failing that on its first uncanceled extra time, or is none.
- It fails exactly when the rule gives nothing from the cut to the horizon, and hasn't reached its count or its end date by the later of the two. The later half starts after the horizon only if it has nothing but extra times.

For any move:
- The result has exactly the original's occurrences, with those at the old time of day at the new one. So it has the same dates, and nothing canceled comes back.
- Its end has the same form, and a count or a date is unchanged. Only extra times are after an end in UTC.
- It's refused exactly when one of these is true:
  - The time has a fraction of a second.
  - The rule hasn't exactly one time of day.
  - The end is in UTC, the series isn't, and you gave no zone.
  - No end of the same form gives the rule the same dates from its new start.
  - Two occurrences would become one.

For any rescheduling:
- It takes away exactly the old occurrence and adds exactly the new one, so nothing else that was canceled comes back. The rule and the start are unchanged.
- It's refused exactly when the old time isn't an occurrence, or the new one already is, has a fraction of a second, or is on an excluded date without being the one time that the date cancels.

For what's chosen to be written:
- The end suits the form. If it had to be converted, it gives exactly the same occurrences, which beside a `TZID` is in the zone that you pass.
- Converting it is refused exactly when a needed zone is missing, or no end that suits gives the same occurrences.
- The times that replace excluded dates cancel just what those dates did.
- Putting these into the lines is only tested, and so is the limit of 24.

Also:
- `between` gives exactly the occurrences from one time to the other, in order.
- No call panics or runs forever, whatever the rule or the text. That doesn't cover running out of memory, or say how long a call takes.
- `Series(…)` succeeds exactly when the rule's BY parts fit its frequency and each other by the RFC's conditions, the start and the extra times are whole seconds, and an `UNTIL` in UTC has a zone or a series that's in UTC.
- `Rule.parse` returns only rules whose parts fit together.
- When an exclusion in UTC is converted to a zone, it cancels exactly the local times that have its instant. When an extra time in UTC is converted, it keeps its instant. The rest of reading an event is only tested, including which zone is used, which values are refused and that each gets into the series.

The proofs take the claims of Stet's `time` and `zone` as given. A program's own `must not panic` doesn't accept this package's proof, and so rejects calls that make, search, split, move, reschedule, read or write a series. Use `must only panic explicitly` there.

## What's only tested
- That src/meaning.stet is a right reading of the RFC. The occurrences are compared with examples from the RFC and with a separate, plain model ([tests/model.tests](tests/model.tests)). [slow/against_dateutil.py](slow/against_dateutil.py) also compares them with python-dateutil.
- That a rule's text is read and written correctly, that an `UNTIL` that isn't written in full is refused, and that each refusal gives the right reason.
- That a half or a moved series still has its occurrences after you save its parts and make a series from them again.
- That a series that's written as lines and read back has the same occurrences, that a line that isn't understood is refused, and which forms and names are refused.
- That each half gets only the exclusions and canceled extra times on its side of the cut, and that one with only extra times has `FREQ=DAILY;COUNT=1`.
- Which start, exclusions, extra times and `UNTIL` a moved or rescheduled series gets, of all those that would give the right occurrences. The same goes for a written end.
- That instants are found without listing the rest of the range, or what's long before it, and that calls are quick where summer time lasts all year.
