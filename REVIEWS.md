# Reviews

## 2027-01-08, of 9dbc9f7
No bug was found.

### What was tried
All of it went through a separate program that adds the package.
- 24,000 drawn events near real clock changes, with ends, extra times and exclusions in each form. Each was read, split, moved, rescheduled, written and read back, in a drawn order. Its times and instants agreed with python-dateutil and zoneinfo after every step.
- Five times a day from 1976 to 2060, in all 598 zones, against zoneinfo with the same zone files. They agree, except for two instants in Nuuk on 2023-10-29, where the package agrees with zoneinfo's own file.
- Damaged values, odd folds, a byte order mark, quoted zone names, the largest `COUNT` and `INTERVAL`, the calendar's ends, and the earliest and latest `Moment`.
- Events with a million parameters, a million values, 200,000 folds or 100,000 exclusions in UTC. Each took under a second.

The slowest search was `FREQ=WEEKLY;BYDAY=MO` with all 730 positions that it can't have. That takes 1.4 s for 10,000 years, where README.md says under a second. No real rule is like it.

### For the owner to decide
Each of these follows a ticket or NOTES.md, but could hurt a user. The worst is first. The zone is New York, and dates are in 2027.
1. **An event that starts in UTC rings hours late if it's given the user's zone.** Take `DTSTART:20270301T140000Z` and `RRULE:FREQ=WEEKLY;UNTIL=20270308T140000Z`. `to_series(new_york)` ignores the zone, but `instants_between(new_york, …)` uses it. That gives 19:00Z on both days instead of 14:00Z, and the second is after the end. A caller who passes one zone to both calls gets no warning. Should a series remember that it's in UTC?
2. **An all-day event ignores an exclusion at midnight in UTC.** Take `DTSTART;VALUE=DATE:20270301`, `RRULE:FREQ=DAILY;UNTIL=20270303T000000Z` and `EXDATE:20270302T000000Z`. It gives March 1 and 2, since both values become 19:00 on the day before. Their writer almost surely meant March 1 and 3. Should such lines be read as dates, or refused?
3. **A saved all-day event can't have a rescheduling undone.** In `FREQ=WEEKLY;COUNT=3` from the date 03-01, reschedule 03-08 to 03-10, write it as dates and read it back. Rescheduling 03-10 to 03-08 is then refused with "all of 2027-03-08 is excluded", because the exclusion of a time was saved as one of a date.
4. **Moving a half that has only extra times moves one that would otherwise stay.** `FREQ=WEEKLY;COUNT=3` from 03-01T09:00 has the extra times 04-07T14:00 and 04-08T10:00. Cut it at 03-10 and move the later half to 18:00, and both stay. Cut it at 03-20, and the first goes to 04-07T18:00, since it has become the half's rule.
5. **Instants follow the wall clock, so a reminder can miss a turn.** `FREQ=HOURLY` from 11-07T00:00 gives 04:00Z, 05:00Z and then 07:00Z. `FREQ=HOURLY;COUNT=4` from 03-14T00:00 rings three times. And in `FREQ=DAILY;COUNT=3` from 03-13T02:30, rescheduling the last to 03-14T03:30 is accepted, and leaves two instants.
6. **A date as the start doesn't override `BYHOUR`.** `DTSTART;VALUE=DATE:20270301` with `RRULE:FREQ=DAILY;COUNT=2;BYHOUR=9` gives 09:00, though RFC 5545 says to ignore that part there. The event then can't be written in the form that it was read in.

## 2027-01-08, a second review, of 6cfa99b
One bug was found. It's one of speed, in a rare kind of zone. No answer was wrong.

### Bug: instants take minutes in a zone that keeps daylight saving time all year
- **Input.** The zone is `zone.parse_posix("EST5EDT,0/0,J365/25")`, which is New York if it stayed on summer time. List `instants_between` from 2027-01-01T00:00Z to 2028-01-01T00:00Z, for `FREQ=MINUTELY;INTERVAL=5` from 2027-01-01T00:00.
- **Right answer.** 105,073 instants, in well under a second. The call takes 15 ms in `EDT4`, whose clocks show the same. Using `between` and `Zone.to_moment` by hand, which the ticket asked this call to replace, takes 18 ms in the slow zone itself.
- **What it did.** It took 205 s in an optimized build, or 2 ms an instant. The count and the sum of the instants were right. Asking what's due in one minute takes nearly 2 ms there too, and reading 10,000 exclusions in UTC takes 11 s, against 0.06 s.
- **Who could meet it.** None of the 598 bundled zones does, but `zic` writes this rule for a place whose clocks go forward and never back. A file from `zic`, read by `zone.parse_tzif`, took 197 s. `XXX3EDT4,0/0,J365/23` and `<+01>-1<+02>,J1/0,J365/25` are about as slow for each instant.

### What else was tried
All of it went through a separate program that adds the package.
- 5,000 drawn rules where the comparison with dateutil doesn't go: weeks 1, 52 and 53 from either end, each `WKST`, mixed `BYDAY`, and starts near New Year and in century years. They agreed with a new plain model, and still did after 29,000 splits, moves and reschedulings, each written and read back.
- 400,000 events with damaged text, against a second reader written for this review. The two agreed on what's accepted, what it says and which line is refused.
- 377,000 dates and times, valid or not, as a start and as an `UNTIL`. Each was refused or written back as it should be.
- 13,900 clock changes before 1976 and in sample years from 2061 to 9999, in all zones, with an end and an exclusion in UTC. The instants agreed with zoneinfo.
- `role` at each frequency, and copying the result of `between` or `instants_between`, which doesn't compile.
- 5,000 reschedulings of one series (8 s in all), 200,000 canceled days (1 s), and 200,000 extra times on a rule that never occurs (0.3 s).

### For the owner to decide
These add to the six above. Each follows a ticket or NOTES.md. Dates are in 2027.

7. **Written lines can mean something else to another program.** `to_lines` keeps an `UNTIL` in its own form, though RFC 5545 wants it to suit the start's, and it writes an excluded date as a date. From 03-01T09:00 in the local form, `FREQ=DAILY;UNTIL=20270303` has three days here, and python-dateutil reads the written lines as two. With `FREQ=DAILY;COUNT=3` and 03-02 excluded as a date, dateutil brings the canceled day back. With a `TZID`, it refuses an `UNTIL` that's a date or a local time. Should writing convert these, or should README.md warn of them?
8. **An extra date can ring at a time that the rule never has.** `DTSTART:20270301T000000`, `RRULE:FREQ=WEEKLY;COUNT=2;BYHOUR=9` and `RDATE;VALUE=DATE:20270303` give 09:00 on March 1 and 8, but midnight on March 3, since that's the start's time. Should it take the rule's time, where there's just one?

## Since then
The ticket "Five faults" fixed the bug, and settled 1, 2, 3 and 7. That leaves 4, 5, 6 and 8.
