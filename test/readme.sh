#!/bin/sh
# Each program in README.md has to print the text that's shown after it.
set -eu

mkdir -p tmp
folder=$(mktemp -d tmp/readme.XXXXXX)
trap 'rm -rf "$folder"' EXIT

# Inside its own folder, the package has no scope. test/adding.sh covers adding it to another.
sed 's|^import calendar/recurrence|import recurrence|' README.md | awk -v folder="$folder" '
  /^```stet$/ { count++; file = folder "/example" count ".stet"; next }
  /^```text$/ { file = folder "/example" count ".txt"; next }
  /^```$/ { file = "" }
  file { print > file }
'

for program in "$folder"/example*.stet; do
  stet run "$program" >"$folder/printed"
  diff "${program%.stet}.txt" "$folder/printed"
done
