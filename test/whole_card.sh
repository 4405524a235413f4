#!/bin/sh
# Reads the benchmark's 4,096 pages at each age, and checks that the pages lost and the reads a page
# are those in README.md's table. The times depend on the machine, so they aren't checked.
. test/support/steps.sh

build bench/main.stet
"$work/program" 1 > "$work/printed"

# Each line is like "30 days: 0 of 4096 lost, 1.00 reads and ...", or "| 30 days | 0 | 1.00 | 9 µs |".
awk '{ print $3, $7 }' "$work/printed" > "$work/measured"
awk -F ' *[|] *' '/ µs [|]$/ { print $3, $4 }' README.md > "$work/promised"
test "$(wc -l < "$work/promised")" -eq 5
diff "$work/promised" "$work/measured"
