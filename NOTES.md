# Notes

## Open questions
- Should a series that's in UTC be written beside the `TZID` of another zone? Its `UNTIL` in UTC suits that form, so it's left as it is, but the same times in that zone may fall on the other side of it. For now it's refused if the zone that's passed shows that, so that rule 12 holds. With no zone, it's written.

## Rules that must always hold
1. I get every date that my rule describes and every extra time that I gave, and no other.
2. Each occurrence is later than the one before it, so nothing happens twice, even if an extra time is repeated or my rule gives it too. Each instant is later than the one before it too, even when the clocks change.
3. A date that doesn't exist, such as February 30, is skipped, and doesn't use up the count.
4. My rule gives nothing before the start, after the end date (even one in UTC, when the clocks change) or beyond the count. Nothing occurs at a time that I excluded, not even an extra time.
5. The two halves of a split together give exactly the original occurrences, including the extra ones.
6. A search that finds nothing stops at my horizon and says so. It never says that a series has ended while more is to come.
7. A rule whose parts don't fit together is refused, with the reason.
8. No rule or event, whoever wrote it, can make a call crash or run forever.
9. A date or a time that isn't written in full is refused, never guessed.
10. A series that I move to another time of day has exactly the dates that it had. Nothing canceled comes back, and nothing is lost or gained.
11. Rescheduling takes away exactly one occurrence and adds exactly one. Nothing else that was canceled comes back.
12. A written end always suits its start, and a series that's written and read back, in the same zone, has exactly the same occurrences.
13. A line that isn't understood is refused, never skipped.
14. An instant is given exactly when it's within my range and an occurrence has it.
15. An event that starts in UTC has the same instants, whatever zone I pass.

## Other rules that a user would notice
- SPEC.md names no standard. Its example is an iCalendar RRULE, so the package follows RFC 5545, section 3.3.10.
- A start that doesn't match its rule isn't an occurrence, and uses none of the count.
- An excluded occurrence uses up the count, so canceling one of ten lessons doesn't add an eleventh.
- A time that a clock change skips is listed and counted, if it's within the end.
- What a rule leaves out comes from its start: the time, the weekday of a weekly rule, the day of a monthly one, and the day and month of a yearly one. `FREQ=YEARLY;BYMONTHDAY=15` names its days, so it occurs in every month.
- `BYWEEKNO` with no part that names days gives the start's weekday, and not the whole week.
- With `BYWEEKNO`, a year runs from its week 1 to its last week, for both `INTERVAL` and `BYSETPOS`. So a start on 2027-01-01, which is in week 53 of 2026, counts its interval from 2026.
- `BYSETPOS` counts every date and time of a period, including those before the start, after the end or excluded.
- `BYDAY` may mix plain and numbered weekdays, and a day needs to match only one of them. A yearly rule counts numbered ones within the month if it has `BYMONTH`, and otherwise within the year.
- `BYSECOND=60` is accepted, and skipped as a time that doesn't exist. Days outside the years 0 to 9999 don't exist either. Neither takes a position.
- A rule that can never occur, such as February 30, is accepted. Its search reaches the horizon or the end date.
- After the spaces around it, an `UNTIL` is eight digits, or eight digits, `T`, six digits and an optional `Z`, in either case. Anything else is a bad value.
- `UNTIL` is included. It may be a date whatever the start's time is, and then includes all of that day. If it's before the start, the series is empty.
- Against an `UNTIL` in UTC, and when it's given as an instant, a time that the clocks show twice means the first, and one that they skip is read with the offset from before the jump. If they jump over a time and then go back and show it, it means when it's shown.
- An `UNTIL` in UTC stops a series at the first time that its rule describes, from its start on, whose instant is after that end, whether or not that time is excluded. Nothing follows it, not even a 03:15 whose instant is earlier than a skipped 02:30's.
- Instants come in their own order, so 03:15 comes before a skipped 02:30. A skipped 02:30 and 03:30 have the same instant, which is given once, though both use up the count. An instant may be just outside the years 0 to 9999, if its local time is inside them.
- The zone that's passed for instants only converts the occurrences. An `UNTIL` in UTC still stops the series where it did in the zone that the series was made with.
- A rule's text may be in either case and any order, with a leading `RRULE:`, spaces around values and spare semicolons. Unknown parts such as `RSCALE`, repeated parts, `COUNT` with `UNTIL`, and a `COUNT` or an `INTERVAL` of 0 are refused.
- Extra times are whole seconds. They use none of the count, and may be before the start or after the end. A series has ended when its rule has, and no uncanceled extra time remains.
- Each half of a split starts on its rule's first occurrence, and gets the exclusions and extra times on its side of the cut. The earlier half always ends by a `COUNT`. The later one keeps the original's `UNTIL`, or what's left of its `COUNT`.
- A half with only extra times is `FREQ=DAILY;COUNT=1` from the first that isn't canceled, even if that's past the horizon. If all are canceled, it's none. Extra times never change whether a split fails.
- A series that's moved to another time of day starts at that time, and any `BYHOUR`, `BYMINUTE` or `BYSECOND` that it has names that time. It starts on the same date, unless the old start was later in the day than the old time. Then it starts on the next date that its rule describes, or if there's none, its start's date is excluded (or just its start, if it has extra times).
- In a move, an exclusion at the old time of day moves too, and one of a whole date stays. One at any other time is dropped, unless it cancels an extra time that stays.
- In a move, extra times at the old time of day move, and the others stay. It's refused if an occurrence would land on one that stays. If that one was canceled, it's dropped instead, with its exclusion. An exclusion that would land on an uncanceled one is dropped too.
- A moved series' end keeps its form. One with a time changes by as little as keeps the same dates within it. That includes canceled dates where it can, so that one can be restored.
- A move is refused for a time with a fraction of a second, for a rule that's more frequent than `DAILY`, and for one whose `BYHOUR`, `BYMINUTE` and `BYSECOND` give several times that exist, or none, whatever `BYSETPOS` picks. It's also refused if no end of the same form gives the same dates, which can happen at either end of the calendar, or where the clocks skip a whole day.
- Rescheduling excludes the old time if the rule gives it, and takes it out of the extra times. It lifts any exclusion at the new time or of its date, and adds an extra time only if it has to. An occurrence can't be rescheduled to its own time.
- In an event's lines, an excluded date cancels that whole day, and an extra date takes the start's time of day. A time without `Z` is on the start's clock. A missing `RRULE` means `FREQ=DAILY;COUNT=1`.
- Reading needs a zone only for a value or an `UNTIL` in UTC that isn't read as a date, whatever the start's form. If the start is in UTC, a zone that's supplied is ignored.
- A series that's read with its start in UTC stays in UTC through any split, move or rescheduling. One that's only made with `Zone.new_utc()` is like any other, and takes the zone that's passed.
- A time in UTC that an all-day event reads as a date is a date from then on, so it cancels the whole day, and is written as one. `VALUE=DATE` still can't go with it, and `T235960Z` isn't such a time.
- An exclusion in UTC is read as one for each local time that has that instant. Just after the clocks go forward there are two, and in the second showing of a repeated hour there's none. An extra time in UTC is refused if it's such a second showing, or is outside the years 0 to 9999 on the start's clock.
- A `TZID` has to be the start's, in the same case. It's refused on a time in UTC, and on a start that's a date. A zone's name can't be empty, or have a double quote or a control character.
- A repeated parameter is refused, and so is any on an `RRULE`. So is second 60 in a `DTSTART`, an `RDATE` or an `EXDATE`, since no occurrence can be at that time. Spaces around a value are accepted.
- A refusal gives a line's number in the text, counting blank and folded lines. A folded line has the number of its first piece.
- Writing gives each value once, and quotes a name only if it has `:`, `;` or `,`. It leaves out an exclusion that the form can't show, which canceled nothing: one with a fraction of a second, or in the date form, one that isn't at midnight.
- A written end that suits its start is left as it is. Any other is converted: a time to its own date, an instant to what the clocks show then, and a time beside a `TZID` to its instant. It then changes by as little as keeps the same occurrences, within the years 0 to 9999. Unlike in a move, a time that's excluded, or is an extra time anyway, may change sides.
- An end that goes from UTC always needs the zone, unless the series is in UTC. One that goes to UTC beside a `TZID` needs that `TZID`'s zone even then.
- The times that an excluded date cancels are all that the series would have on it with no exclusions, each counted once, even one that's also excluded by itself. In writing, they're the times within the written end.
- The date form is refused unless the start and every extra time are at midnight, and that's the rule's one time of day, as a move counts them. Lines with a date and a rule such as `FREQ=HOURLY` are still read. The UTC form doesn't convert times, so 09:00 is written as `T090000Z`. It's refused if an `UNTIL` in UTC would then give other occurrences, because the series was made in another zone.
