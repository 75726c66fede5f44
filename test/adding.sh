#!/bin/sh
# Adding the package to a program mustn't warn of a guard that could panic or a loop that may not end.
set -eu

package=$(pwd)
user=$(mktemp -d)
trap 'rm -rf "$user"' EXIT
cd "$user"

stet new . tool empty >/dev/null
report=$(stet add "$package" calendar/recurrence 2>&1)
echo "$report"
echo "$report" | grep -q 'calendar/recurrence added'
if echo "$report" | grep -Eq 'unproved guard|may not terminate'; then exit 1; fi
