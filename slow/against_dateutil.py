#!/usr/bin/env python3
"""Compares examples/dates.stet with python-dateutil, which shares none of this package's beliefs.

    stet build examples/dates.stet -o tmp/dates
    slow/against_dateutil.py tmp/dates

The rules that are drawn avoid the places where the two are meant to differ, each marked below.
"""

import random
import signal
import subprocess
import sys
from datetime import datetime, timedelta

from dateutil.rrule import rrulestr

CASES = 5000
WEEKDAYS = ["MO", "TU", "WE", "TH", "FR", "SA", "SU"]
DAYS_SEARCHED = {
    "SECONDLY": 0.02, "MINUTELY": 1, "HOURLY": 40, "DAILY": 400,
    "WEEKLY": 1500, "MONTHLY": 3000, "YEARLY": 6000,
}


def draw(rng):
    frequency = rng.choice(list(DAYS_SEARCHED))
    interval = rng.choice([1, 1, 2, 3, 7, 25])
    week_start = rng.randrange(7)
    parts = {"FREQ": frequency, "INTERVAL": interval, "WKST": WEEKDAYS[week_start]}

    def maybe(key, values):
        if rng.random() < 0.3:
            parts[key] = ",".join(str(rng.choice(values)) for _ in range(rng.randint(1, 4)))

    def places(size):
        return [place for place in range(-size, size + 1) if place]

    maybe("BYMONTH", range(1, 13))
    if frequency == "YEARLY":
        # dateutil puts the days of the first and last weeks in their calendar years.
        maybe("BYWEEKNO", [week for week in places(51) if abs(week) > 1])
    if frequency not in ("DAILY", "WEEKLY", "MONTHLY"):
        maybe("BYYEARDAY", places(366))
    if frequency != "WEEKLY":
        maybe("BYMONTHDAY", places(31))
    if "BYWEEKNO" in parts:
        # With no BYDAY, dateutil gives the whole week, and not the start's weekday.
        parts["BYDAY"] = ",".join(rng.sample(WEEKDAYS, 2))
    elif frequency in ("MONTHLY", "YEARLY") and rng.random() < 0.5:
        # If numbered and plain weekdays are mixed, dateutil wants a day to match both kinds.
        maybe("BYDAY", [f"{nth}{day}" for nth in places(5) for day in WEEKDAYS])
    else:
        maybe("BYDAY", WEEKDAYS)
    maybe("BYHOUR", range(24))
    maybe("BYMINUTE", range(60))
    maybe("BYSECOND", range(60))
    if any(key.startswith("BY") for key in parts):
        maybe("BYSETPOS", places(5))
    if rng.random() < 0.3:
        parts["COUNT"] = rng.randint(1, 40)

    start = datetime(1890, 1, 1) + timedelta(seconds=rng.randrange(220 * 365 * 86400))
    if frequency == "WEEKLY" and "BYSETPOS" in parts:
        # dateutil counts the first week's positions from the start.
        start -= timedelta(days=(start.weekday() - week_start) % 7)
    if "BYWEEKNO" in parts and start.month in (1, 12):
        # dateutil counts the interval from the start's calendar year, and not its week's year.
        start = start.replace(day=15)
    horizon = start + timedelta(days=DAYS_SEARCHED[frequency] * interval)
    return ";".join(f"{key}={value}" for key, value in parts.items()), start, horizon


def time_out(*_):
    raise TimeoutError


def reference(rule, start, horizon):
    """Returns dateutil's dates, or None if it has no answer: it has no horizon to stop at."""
    signal.setitimer(signal.ITIMER_REAL, 0.1)
    try:
        dates = rrulestr(rule, dtstart=start).between(start, horizon, inc=True)
        return [date.isoformat() for date in dates]
    except TimeoutError:
        return None
    except ValueError as error:
        if "empty" not in str(error):
            raise
        return []
    finally:
        signal.setitimer(signal.ITIMER_REAL, 0)


def main(program):
    signal.signal(signal.SIGALRM, time_out)
    rng = random.Random(5545)
    compared = 0
    for _ in range(CASES):
        rule, start, horizon = draw(rng)
        command = [program, rule, start.isoformat(), horizon.isoformat()]
        found = subprocess.check_output(command, text=True).splitlines()[:-1]
        expected = reference(rule, start, horizon)
        if expected is None:
            continue
        if found != expected:
            sys.exit(f"dateutil disagrees with: {' '.join(command)}")
        compared += 1
    print(f"{compared} rules agree, and dateutil ran out of time on {CASES - compared}")


if __name__ == "__main__":
    main(sys.argv[1])
