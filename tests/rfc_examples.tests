// The examples of RFC 5545, section 3.8.5.3, which all start at 09:00 in New York.

import recurrence { Rule, Series }
import zone { LocalTime }
import ./helpers { at, dates, first }

fn listed(rule: Str, start: Str, most: Int = 999) -> List<LocalTime> {
  new_york = zone.parse_posix("EST5EDT,M4.1.0,M10.5.0")
  first(Series(Rule.parse(rule), at("{start}T09:00"), time_zone: new_york), most)
}

test "rules that end" {
  (rule, expected) = each(
    ("FREQ=DAILY;INTERVAL=10;COUNT=5", "1997-09-02 1997-09-12 1997-09-22 1997-10-02 1997-10-12"),
    (
      "FREQ=MONTHLY;COUNT=6;BYDAY=-2MO",
      "1997-09-22 1997-10-20 1997-11-17 1997-12-22 1998-01-19 1998-02-16",
    ),
    ("FREQ=MONTHLY;COUNT=3;BYDAY=TU,WE,TH;BYSETPOS=3", "1997-09-04 1997-10-07 1997-11-06"),
    (
      "FREQ=WEEKLY;INTERVAL=2;COUNT=4;BYDAY=TU,SU;WKST=MO",
      "1997-08-05 1997-08-10 1997-08-19 1997-08-24",
    ),
    (
      "FREQ=WEEKLY;INTERVAL=2;COUNT=4;BYDAY=TU,SU;WKST=SU",
      "1997-08-05 1997-08-17 1997-08-19 1997-08-31",
    ),
    (
      "FREQ=MONTHLY;BYMONTHDAY=15,30;COUNT=5",
      "2007-01-15 2007-01-30 2007-02-15 2007-03-15 2007-03-30",
    ),
  )

  expect dates(listed(rule, expected.first_bytes(10))) == expected
}

test "longer rules that end, by their size and their last date" {
  (rule, start, size, last) = each(
    ("FREQ=DAILY;COUNT=10", "1997-09-02", 10, "1997-09-11"),
    ("FREQ=DAILY;UNTIL=19971224T000000Z", "1997-09-02", 113, "1997-12-23"),
    ("FREQ=DAILY;UNTIL=20000131T140000Z;BYMONTH=1", "1998-01-01", 93, "2000-01-31"),
    ("FREQ=WEEKLY;UNTIL=19971224T000000Z", "1997-09-02", 17, "1997-12-23"),
    ("FREQ=WEEKLY;UNTIL=19971007T000000Z;WKST=SU;BYDAY=TU,TH", "1997-09-02", 10, "1997-10-02"),
    ("FREQ=WEEKLY;INTERVAL=2;COUNT=8;WKST=SU;BYDAY=TU,TH", "1997-09-02", 8, "1997-10-16"),
    ("FREQ=MONTHLY;COUNT=10;BYDAY=1FR", "1997-09-05", 10, "1998-06-05"),
    ("FREQ=MONTHLY;INTERVAL=2;COUNT=10;BYDAY=1SU,-1SU", "1997-09-07", 10, "1998-05-31"),
    ("FREQ=MONTHLY;COUNT=10;BYMONTHDAY=1,-1", "1997-09-30", 10, "1998-02-01"),
    ("FREQ=YEARLY;COUNT=10;BYMONTH=6,7", "1997-06-10", 10, "2001-07-10"),
    ("FREQ=YEARLY;INTERVAL=2;COUNT=10;BYMONTH=1,2,3", "1997-03-10", 10, "2003-03-10"),
    ("FREQ=YEARLY;INTERVAL=3;COUNT=10;BYYEARDAY=1,100,200", "1997-01-01", 10, "2006-01-01"),
  )

  found = listed(rule, start)
  expect found.size == size and found.last() == at("{last}T09:00")
}

test "rules that go on forever" {
  (rule, expected) = each(
    ("FREQ=WEEKLY;INTERVAL=2;WKST=SU", "1997-09-02 1997-09-16 1997-09-30"),
    ("FREQ=MONTHLY;BYMONTHDAY=-3", "1997-09-28 1997-10-29 1997-11-28"),
    ("FREQ=MONTHLY;BYDAY=FR;BYMONTHDAY=13", "1998-02-13 1998-03-13 1998-11-13"),
    ("FREQ=MONTHLY;BYDAY=SA;BYMONTHDAY=7,8,9,10,11,12,13", "1997-09-13 1997-10-11 1997-11-08"),
    ("FREQ=MONTHLY;BYDAY=MO,TU,WE,TH,FR;BYSETPOS=-2", "1997-09-29 1997-10-30 1997-11-27"),
    ("FREQ=YEARLY;BYDAY=20MO", "1997-05-19 1998-05-18 1999-05-17"),
    ("FREQ=YEARLY;BYWEEKNO=20;BYDAY=MO", "1997-05-12 1998-05-11 1999-05-17"),
    ("FREQ=YEARLY;BYMONTH=3;BYDAY=TH", "1997-03-13 1997-03-20 1997-03-27 1998-03-05"),
    (
      "FREQ=YEARLY;INTERVAL=4;BYMONTH=11;BYDAY=TU;BYMONTHDAY=2,3,4,5,6,7,8",
      "1996-11-05 2000-11-07 2004-11-02",
    ),
  )

  expect dates(listed(rule, expected.first_bytes(10), expected.words().count())) == expected
}

test "rules that repeat within a day" {
  expect listed("FREQ=MINUTELY;INTERVAL=90;COUNT=4", "1997-09-02")
    == ["09:00", "10:30", "12:00", "13:30"].map(time => at("1997-09-02T{time}"))

  hours = "BYHOUR=9,10,11,12,13,14,15,16"
  added = listed("FREQ=DAILY;{hours};BYMINUTE=0,20,40", "1997-09-02")
  expect added[23] == at("1997-09-02T16:40") and added[24] == at("1997-09-03T09:00")
  expect listed("FREQ=MINUTELY;INTERVAL=20;{hours}", "1997-09-02") == added
}
