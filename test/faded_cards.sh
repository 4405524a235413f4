#!/bin/sh
# Rescues cards of 200 faded pages, which would take minutes in a test that isn't optimized.
. test/support/steps.sh

expect_output test/programs/faded_cards.stet <<END
ten years old: 200 intact, in at most 3 reads a page: true
mostly erased, one at a time: 1852 reads
mostly erased, rescued: 202 reads, 50 back, 150 blank
very old, one at a time: 104 back in 1000 reads
very old, rescued: 151 back in 1000 reads
in the end: 0 waiting, 170 back: true, intact: true
added: 151 back in 1000 reads, as if listed: true
back after round one: true, as in one recovery: true
END
