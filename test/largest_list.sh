#!/bin/sh
# Rescues the largest list of pages that's promised, in one run, in many, and added one at a time.
. test/support/steps.sh

# There are 8,192 groups of 32 pages, and each takes 12 + 12 + 22 + 8 reads.
expect_output test/programs/largest_list.stet <<END
442368 reads, 65536 back, 196608 lost
442368 reads, 65536 back, 196608 lost
small runs take about as long: true
442368 reads, 65536 back, 196608 lost
adding takes about as long: true
442368 reads, 65536 back, 196608 lost
adding takes about as long: true
END
