#!/bin/sh
# Runs the built program on 200,000 pages, far more than any book has. A blank before each spread
# displaces every other one, so each kind of finding is reported 25,000 times or more.
set -eu

awk 'BEGIN {
  print "size 128 182\nbleed 3\nsafety 2\ngutter 10\nmultiple 16\nchapter Long"
  for (n = 1; n <= 50000; n++) {
    print "blank\npage " 2 * n "\nspread right " n "\nsurprise Twist\nbox 108 50 20 20 Hey"
    print "page " 2 * n + 1 "\nspread left " n
  }
  for (n = 1; n <= 50000; n++) print "blank"
}' > long.plan

code=0
"$PROGRAM" --layout long.plan > out || code=$?
test "$code" = 1
test "$(tail -n 1 out)" = '75,000 faults in 200,000 pages.'
test "$(grep -c 'The earliest insertion' out)" = 25000
test "$(grep -c 'a page turn comes between its halves' out)" = 25000
test "$(grep -c '"Twist" is on page' out)" = 25000
test "$(grep -c '"Hey" on page' out)" = 25000

# The table has a row for every opening, down to the last page.
test "$(grep -c '  |  ' out)" = 100002
grep -q '^ *(back cover)  *|  200000  blank$' out
