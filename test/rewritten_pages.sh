#!/bin/sh
# Writes pages again in the middle of thousands of rescues, which mustn't hand over their old data.
. test/support/steps.sh

expect_output test/programs/rewritten_pages.stet <<END
43s: 1598 rescues, 0 gave wrong data, 0 broke another rule
one_bit: 444 rescues, 0 gave wrong data, 0 broke another rule
one_byte: 444 rescues, 0 gave wrong data, 0 broke another rule
new_ending: 444 rescues, 0 gave wrong data, 0 broke another rule
all_random: 444 rescues, 0 gave wrong data, 0 broke another rule
cut_short: 444 rescues, 0 gave wrong data, 0 broke another rule
misplaced: 444 rescues, 0 gave wrong data, 0 broke another rule
erased: 444 rescues, 0 gave wrong data, 0 broke another rule
charged: 444 rescues, 0 gave wrong data, 0 broke another rule
END
