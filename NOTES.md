# Notes

## Open questions
None.

## Rules that must always hold
1. I get every date that my rule describes, and no other.
2. Each occurrence is later than the one before it, so nothing happens twice.
3. A date that doesn't exist, such as February 30, is skipped, and doesn't use up the count.
4. Nothing occurs before the start, after the end date (even one in UTC, when the clocks change), beyond the count, or at a time that I excluded.
5. The two halves of a split together give exactly the original occurrences.
6. A search that finds nothing stops at my horizon and says so. It never says that a series has ended while more is to come.
7. A rule whose parts don't fit together is refused, with the reason.
8. No rule, whoever wrote it, can make a call crash or run forever.
9. An end date that isn't written in full is refused, never guessed.
10. A series that I move to another time of day has exactly the dates that it had. Nothing canceled comes back, and nothing is lost or gained.

## Other rules that a user would notice
- SPEC.md names no standard. Its example is an iCalendar RRULE, so the package follows RFC 5545, section 3.3.10.
- A start that doesn't match its rule isn't an occurrence, and uses none of the count.
- An excluded occurrence uses up the count, so canceling one of ten lessons doesn't add an eleventh.
- A time that a clock change skips is listed and counted, if it's within the end. Occurrences are wall-clock times, and the caller turns them into instants.
- What a rule leaves out comes from its start: the time, the weekday of a weekly rule, the day of a monthly one, and the day and month of a yearly one. `FREQ=YEARLY;BYMONTHDAY=15` names its days, so it occurs in every month.
- `BYWEEKNO` with no part that names days gives the start's weekday, and not the whole week.
- With `BYWEEKNO`, a year runs from its week 1 to its last week, for both `INTERVAL` and `BYSETPOS`. So a start on 2027-01-01, which is in week 53 of 2026, counts its interval from 2026.
- `BYSETPOS` counts every date and time of a period, including those before the start, after the end or excluded.
- `BYDAY` may mix plain and numbered weekdays, and a day needs to match only one of them. A yearly rule counts numbered ones within the month if it has `BYMONTH`, and otherwise within the year.
- `BYSECOND=60` is accepted, and skipped as a time that doesn't exist. Days outside the years 0 to 9999 don't exist either. Neither takes a position.
- A rule that can never occur, such as February 30, is accepted. Its search reaches the horizon or the end date.
- After the spaces around it, an `UNTIL` is eight digits, or eight digits, `T`, six digits and an optional `Z`, in either case. Anything else is a bad value.
- `UNTIL` is included. It may be a date whatever the start's time is, and then includes all of that day. If it's before the start, the series is empty.
- Against an `UNTIL` in UTC, a time that the clocks show twice means the first, and one that they skip is read with the offset from before the jump. If they jump over a time and then go back and show it, it means when it's shown.
- An `UNTIL` in UTC stops a series at the first time that its rule describes, from its start on, whose instant is after that end, whether or not that time is excluded. Nothing follows it, not even a 03:15 whose instant is earlier than a skipped 02:30's.
- A rule's text may be in either case and any order, with a leading `RRULE:`, spaces around values and spare semicolons. Unknown parts such as `RSCALE`, repeated parts, `COUNT` with `UNTIL`, and a `COUNT` or an `INTERVAL` of 0 are refused.
- Each half of a split starts on its own first occurrence, and gets the exclusions on its side of the cut. The earlier half always ends by a `COUNT`. The later one keeps the original's `UNTIL`, or what's left of its `COUNT`.
- A series that's moved to another time of day starts at that time, and any `BYHOUR`, `BYMINUTE` or `BYSECOND` that it has names that time. It starts on the same date, unless the old start was later in the day than the old time. Then it starts on the next date that its rule describes, or if there's none, its start's date is excluded.
- In a move, an exclusion at the old time of day moves too, and one of a whole date stays. One at any other time canceled nothing, and is dropped.
- A moved series' end keeps its form. One with a time changes by as little as keeps the same dates within it. That includes canceled dates where it can, so that one can be restored.
- A move is refused for a time with a fraction of a second, for a rule that's more frequent than `DAILY`, and for one whose `BYHOUR`, `BYMINUTE` and `BYSECOND` give several times that exist, or none, whatever `BYSETPOS` picks. It's also refused if no end of the same form gives the same dates, which can happen at either end of the calendar, or where the clocks skip a whole day.
