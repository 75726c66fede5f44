# Reviews

## 2027-01-08, of 9dbc9f7
No bug was found.

### What was tried
All of it went through a separate program that adds the package.
- 24,000 drawn events near real clock changes, with ends, extra times and exclusions in each form. Each was read, split, moved, rescheduled, written and read back, in a drawn order. Its times and instants agreed with python-dateutil and zoneinfo after every step.
- Five times a day from 1976 to 2060, in all 598 zones, against zoneinfo with the same zone files. They agree, except for two instants in Nuuk on 2023-10-29, where the package agrees with zoneinfo's own file.
- Damaged values, odd folds, a byte order mark, quoted zone names, the largest `COUNT` and `INTERVAL`, the calendar's ends, and the earliest and latest `Moment`.
- Events with a million parameters, a million values, 200,000 folds or 100,000 exclusions in UTC. Each took under a second.

The slowest search was `FREQ=WEEKLY;BYDAY=MO` with all 730 positions that it can't have. That takes 1.4 s for 10,000 years, where README.md says under a second. No real rule is like it.

### For the owner to decide
Each of these follows a ticket or NOTES.md, but could hurt a user. The worst is first. The zone is New York, and dates are in 2027.
1. **An event that starts in UTC rings hours late if it's given the user's zone.** Take `DTSTART:20270301T140000Z` and `RRULE:FREQ=WEEKLY;UNTIL=20270308T140000Z`. `to_series(new_york)` ignores the zone, but `instants_between(new_york, …)` uses it. That gives 19:00Z on both days instead of 14:00Z, and the second is after the end. A caller who passes one zone to both calls gets no warning. Should a series remember that it's in UTC?
2. **An all-day event ignores an exclusion at midnight in UTC.** Take `DTSTART;VALUE=DATE:20270301`, `RRULE:FREQ=DAILY;UNTIL=20270303T000000Z` and `EXDATE:20270302T000000Z`. It gives March 1 and 2, since both values become 19:00 on the day before. Their writer almost surely meant March 1 and 3. Should such lines be read as dates, or refused?
3. **A saved all-day event can't have a rescheduling undone.** In `FREQ=WEEKLY;COUNT=3` from the date 03-01, reschedule 03-08 to 03-10, write it as dates and read it back. Rescheduling 03-10 to 03-08 is then refused with "all of 2027-03-08 is excluded", because the exclusion of a time was saved as one of a date.
4. **Moving a half that has only extra times moves one that would otherwise stay.** `FREQ=WEEKLY;COUNT=3` from 03-01T09:00 has the extra times 04-07T14:00 and 04-08T10:00. Cut it at 03-10 and move the later half to 18:00, and both stay. Cut it at 03-20, and the first goes to 04-07T18:00, since it has become the half's rule.
5. **Instants follow the wall clock, so a reminder can miss a turn.** `FREQ=HOURLY` from 11-07T00:00 gives 04:00Z, 05:00Z and then 07:00Z. `FREQ=HOURLY;COUNT=4` from 03-14T00:00 rings three times. And in `FREQ=DAILY;COUNT=3` from 03-13T02:30, rescheduling the last to 03-14T03:30 is accepted, and leaves two instants.
6. **A date as the start doesn't override `BYHOUR`.** `DTSTART;VALUE=DATE:20270301` with `RRULE:FREQ=DAILY;COUNT=2;BYHOUR=9` gives 09:00, though RFC 5545 says to ignore that part there. The event then can't be written in the form that it was read in.
