# Notes

## Rules that must always hold
1. I get every date that my rule describes and every extra time that I gave, and no other.
2. Each occurrence is later than the one before it, so nothing happens twice, even if an extra time is repeated or my rule gives it too. Each instant is later than the one before it too, even when the clocks change.
3. A date that doesn't exist, such as February 30, is skipped, and doesn't use up the count.
4. My rule gives nothing before the start, after the end date (even one in UTC, when the clocks change) or beyond the count. Nothing occurs at a time that I excluded, not even an extra time.
5. The two halves of a split together give exactly the original occurrences, including the extra ones.
6. A search that finds nothing stops at my horizon and says so. It never says that a series has ended while more is to come.
7. A rule whose parts don't fit together is refused, with the reason.
8. No rule or event, whoever wrote it, can make a call crash or run forever.
9. A date or a time that isn't written in full is refused, never guessed.
10. A series that I move to another time of day has exactly the dates that it had. Nothing canceled comes back, and nothing is lost or gained.
11. Rescheduling takes away exactly one occurrence and adds exactly one. Nothing else that was canceled comes back.
12. A written end always suits its start, and a series that's written and read back, in the same zone, has exactly the same occurrences.
13. A line that isn't understood is refused, never skipped.
14. An instant is given exactly when it's within my range and an occurrence has it.
15. An event that starts in UTC has the same instants, whatever zone I pass.

## Other rules that a user would notice

### A rule's text
- The text may be in either case and any order, with a leading `RRULE:`, spaces around values and spare semicolons. Unknown parts such as `RSCALE`, repeated parts, `COUNT` with `UNTIL`, and a `COUNT` or an `INTERVAL` of 0 are refused.
- A date is eight digits. A time is eight digits, `T`, six digits and an optional `Z`. Anything else is a bad value, in a rule or in an event's lines.
- Second 60 doesn't exist. In `BYSECOND` it's skipped, in an `UNTIL` it means second 59, and in a `DTSTART`, an `RDATE` or an `EXDATE` it's refused.

### A rule's times
- A start that doesn't match its rule isn't an occurrence, and uses none of the count.
- What a rule leaves out comes from its start: the time, the weekday of a weekly rule, the day of a monthly one, and the day and month of a yearly one. `FREQ=YEARLY;BYMONTHDAY=15` names its days, so it occurs in every month.
- With `BYWEEKNO`, a year runs from its week 1 to its last week, for both `INTERVAL` and `BYSETPOS`. So a start on 2027-01-01, which is in week 53 of 2026, counts its interval from 2026. If no part names days, it gives the start's weekday, and not the whole week.
- `BYSETPOS` counts every date and time of a period, including those before the start, after the end or excluded. Second 60 and days outside the years 0 to 9999 take no position.
- `BYDAY` may mix plain and numbered weekdays, and a day needs to match only one of them. A yearly rule counts numbered ones within the month if it has `BYMONTH`, and otherwise within the year.
- A rule that can never occur, such as February 30, is accepted. Its search reaches the horizon or the end date.
- `UNTIL` is included. It may be a date whatever the start's time is, and then includes all of that day. If it's before the start, the rule gives nothing.
- A series has ended when its rule has, and no uncanceled extra time remains. A rule with no `COUNT` or `UNTIL` never ends.

### Zones
- A time that the clocks skip is listed and counted like any other. If they jump over a time and then go back and show it, its instant is when it's shown.
- Instants come in their own order, so 03:15 comes before a skipped 02:30. A skipped 02:30 and 03:30 have the same instant, though both use up the count. An instant may be just outside the years 0 to 9999, if its local time is inside them.
- An `UNTIL` in UTC stops a rule at the first time that it describes, from its start on, whose instant is after that end, whether or not that time is excluded. Nothing follows it, not even a 03:15 whose instant is earlier than a skipped 02:30's.

### Splitting
- Each half starts on its rule's first occurrence, and gets the exclusions and extra times on its side of the cut. The earlier half ends by a `COUNT`. The later one keeps the original's `UNTIL`, or what's left of its `COUNT`.
- A half with only extra times is `FREQ=DAILY;COUNT=1` from the first that isn't canceled, even if that's past the horizon. If all are canceled, it's none.

### Moving
- A rule hasn't exactly one time of day if it's more frequent than `DAILY`, or if its `BYHOUR`, `BYMINUTE` and `BYSECOND` give several times that exist, or none, whatever `BYSETPOS` picks.
- A moved series starts at the new time, and any `BYHOUR`, `BYMINUTE` or `BYSECOND` that it has names that time. It starts on the same date, unless the old start was later in the day than the old time. Then it starts on the next date that its rule describes, or if there's none, its start's date is excluded (or just its start, if it has extra times).
- Exclusions and extra times at the old time of day move too. Other extra times stay, and so do excluded dates. An exclusion at any other time is dropped, unless it cancels an extra time that stays.
- If an occurrence lands on a canceled extra time, that extra time is dropped, with its exclusion. An exclusion that would land on an uncanceled extra time is dropped too.

### Choosing an end
- The end that suits a start is a date in the date form, a local time in the local form, and a time in UTC in the other two. Any other is first converted: a date to its last second, a time to its own date, an instant to what the clocks show then, and a time beside a `TZID` to its instant.
- A converted end, or a moved one that has a time, changes by as little as keeps the same occurrences. A move also keeps canceled dates on their side of the end where it can, so that one can be restored. In writing, a time that's excluded, or is an extra time anyway, may change sides.
- Writing needs the zone to convert an end from UTC, unless the series is in UTC. It always needs a `TZID`'s zone to convert an end to UTC beside it.
- An `UNTIL` in UTC is written as it is in the UTC form and beside a `TZID`. If that puts the series on another clock, it's refused when it would give other occurrences there. That applies to any series in the UTC form, and to one that's in UTC beside a `TZID` whose zone is passed.

### Rescheduling and excluded dates
- Rescheduling excludes the old time if the rule gives it, and takes it out of the extra times. It lifts any exclusion at the new time or of its date, and adds an extra time only if it has to.
- The times that an excluded date cancels are all that the series would have on it with no exclusions, each counted once, even one that's also excluded by itself. In writing, they're the times within the written end.

### Reading an event's lines
- An excluded date cancels that whole day. A time without `Z` is on the start's clock. A missing `RRULE` means `FREQ=DAILY;COUNT=1`.
- Reading needs a zone only for a value or an `UNTIL` in UTC that isn't read as a date, and only if the start isn't in UTC.
- A time in UTC that an all-day event reads as a date is a date from then on, so it cancels the whole day, and is written as one. It's refused on a line with `VALUE=DATE`. An `UNTIL` at `T235960Z` isn't read as a date.
- An exclusion in UTC is read as one for each local time that has that instant. Just after the clocks go forward there are two, and in the second showing of a repeated hour there's none. An extra time in UTC is refused if it's such a second showing, or is outside the years 0 to 9999 on the start's clock.
- A `TZID` has to be the start's, in the same case. It's refused on a time in UTC, and on a start that's a date. A zone's name can't be empty, or have a double quote or a control character.
- A repeated parameter is refused, and so is any on an `RRULE`. Spaces around a value are accepted.
- A refusal gives a line's number in the text, counting blank and folded lines. A folded line has the number of its first piece.

### Writing an event's lines
- Lines end in CRLF, and are folded at 75 bytes. Each value is given once, and a name is quoted only if it has `:`, `;` or `,`.
- An exclusion that the form can't show canceled nothing, and is left out. That's one with a fraction of a second, or in the date form, one that isn't at midnight.
- The date form is refused unless the start and every extra time are at midnight, and that's the rule's one time of day.
