#!/bin/sh
# A program mustn't compile if it uses a search after handing it on. It would have handed on a copy,
# and so would get the same occurrences twice.
set -eu

package=$(pwd)
user=$(mktemp -d)
trap 'rm -rf "$user"' EXIT
cd "$user"

stet new . tool empty >/dev/null
stet add "$package" calendar/recurrence >/dev/null 2>&1

# Checks a program that begins a search, and then runs the lines that it's given.
check() {
  cat >src/main.stet <<EOF
import calendar/recurrence { Rule, Series }
import time { Date }

pub fn bill_one(take search: recurrence.Occurrences) { _ = search.next(february) }

const start = recurrence.start_of(Date { year: 2027, month: 1, day: 15 })
pub const january = recurrence.end_of(Date { year: 2027, month: 1, day: 31 })
pub const february = recurrence.end_of(Date { year: 2027, month: 2, day: 28 })

fn main() {
  var search = Series(Rule.parse("FREQ=MONTHLY"), start).occurrences()
  search.skip_to(start)
$(printf '  %s\n' "$@")
}
EOF
  stet check >report 2>&1
}

expect_no_use_after() {
  if ! check "$1"; then
    cat report
    exit 1
  fi

  if check "$1" "$2" || ! grep -q 'use-after-move: `search`' report; then
    echo "This isn't refused for its use of the search: $1; $2"
    cat report
    exit 1
  fi
}

bill_january='for bill in search.through(january) { Console.print("{bill}") }'
expect_no_use_after "$bill_january" 'for bill in search.through(february) { Console.print("{bill}") }'
expect_no_use_after "$bill_january" '_ = search.next(february)'
expect_no_use_after 'bill_one(search)' '_ = search.next(february)'
