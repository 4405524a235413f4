#!/bin/sh
# Checks that at most one page in 100 is lost at each of README.md's limits for bad cells.
. test/support/steps.sh

build test/programs/bad_cells.stet

# Each row is like "| 1,825 | 12 | 140 (0.38%) |".
tr -d , < README.md | awk '/%\) [|]$/ { print $2, $4, $6 }' > "$work/limits"
test "$(wc -l < "$work/limits")" -eq 5

status=0
while read -r days budget cells; do
  "$work/program" "$days" "$budget" "$cells" > "$work/printed"
  read -r lost _ pages < "$work/printed"
  echo "$days days, a budget of $budget and $cells bad cells: $lost of $pages lost"
  test "$((lost * 100))" -le "$pages" || status=1
done < "$work/limits"

exit "$status"
