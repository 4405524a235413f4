#!/bin/sh
# Tries a stuck bit in every eighth byte, a run of stuck bytes and four wrong cells, all over a page.
. test/support/steps.sh

expect_output test/programs/damaged_pages.stet <<END
a stuck bit in every eighth byte: one read loses 0 of 12800
a run of stuck bytes: one read loses 0 of 55296
four wrong cells: one read loses 0 of 73202
a stuck bit in every eighth byte: five years lose 0 of 400
a run of one stuck byte near the end: five years lose 0 of 400
END
