#!/bin/sh
# Repairs an omnibus of 2,000 pages in 100 chapters, and then a plan that's 50 times as long. The
# search is widest at a multiple of 127, and no two pages here run on, so every gap is open.
set -eu

omnibus() {
  awk -v chapters="$1" 'BEGIN {
    print "size 128 182\nbleed 3\nsafety 2\ngutter 10\nmultiple 127"
    for (chapter = 1; chapter <= chapters; chapter++) {
      print "chapter " chapter "\nblank\npage 2\nsurprise Twist\npage 4\nspread right " chapter
      print "page 7\nspread left " chapter "\nbox 6 50 20 20 Hey"
      for (n = 5; n <= 20; n++) print "page " 2 * n
    }
  }'
}

# Checks that the repair leaves no faults, that the checker agrees, and that it's final.
expect_repair() {
  omnibus "$1" > given.plan
  "$PROGRAM" --repair given.plan > repaired.plan 2> told
  test "$(tail -n 1 told)" = "$2"
  test "$("$PROGRAM" repaired.plan | tail -n 1)" = "$2"
  "$PROGRAM" --repair repaired.plan 2> told | cmp - repaired.plan
  test "$(cat told)" = "$2"
}

# A chapter's 19 pages need a blank before the spread, and one more blank opens the book.
expect_repair 100 'No faults in 2,032 pages.'
expect_repair 5000 'No faults in 100,076 pages.'

# The omnibus may have one second of processor time, which a busy machine doesn't change.
omnibus 100 > given.plan
(ulimit -t 1; "$PROGRAM" --repair given.plan > repaired.plan 2> told)

# Here the closing insert is the left half of a spread, and the only chapter is 100,100 pages long.
# So the padding has to go back past all of its gaps, and the search mustn't try it in each.
awk 'BEGIN {
  print "size 128 182\nbleed 3\nsafety 2\ngutter 10\nmultiple 127\nchapter One"
  for (n = 1; n <= 100100; n++) print "page " 2 * n
  print "spread right End\ninsert Colophon\nspread left End"
}' > given.plan
(ulimit -t 10; "$PROGRAM" --repair given.plan > repaired.plan 2> told)
test "$(cat told)" = 'Added 102 blanks before One, magazine page 2 (line 7).
No faults in 100,203 pages.'
