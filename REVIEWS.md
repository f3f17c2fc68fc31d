# Reviews

## 2027-01-09, at f1e9c25

**No bug was found.**

### What was tried
- 20,000 random short plans against a separate model that ranks repairs one by one. They had closing inserts, spreads, surprises, boxes at the limits, `blank keep`, comments and titles that look like pages, byte-order marks, mixed line endings and no last ending. The printed plan, standard error and exit code matched byte for byte. So did the checker's closing line, and a second repair changed nothing.
- The example plan cut short at every byte, and with 4,000 random edits. Nothing panicked, and no repair of an edited plan lost a line other than a plain blank.
- Odd numbers (`1e1`, `1,5`, `11.9999`, full-width digits, 2^63), control and invisible characters, UTF-16, Shift JIS, and a header given twice.
- A link, a folder, a name that isn't UTF-8, closed and full outputs, and the program piped into itself.
- 200,000 blanks or boxes, 100,000 stray halves, and 2,000 pages with a spread across every chapter's end at `multiple 127`. Each took half a second or less. A 10 KB title over 2,000 pages makes a 20 MB `--layout` table, as README.md warns.

### For the owner to decide
These keep the written rules, but could hurt an editor. Each plan also has `size 112 174`, `bleed 3`, `safety 3` and `gutter 9`.

1. **A book can still trail off after its colophon, and nothing says why.** This is both of the open questions in NOTES.md. Take `multiple 16`, `insert Title`, `chapter A`, `page 2`, `page 3`, `insert Colophon`, `box 8 30 20 10 Printed in Japan`. The repair puts the colophon on page 5, adds 11 blanks after it, and exits with 0. On page 16 the box would run 4 mm into the spine, but on page 15 it would be sound, with one blank after it. A closing spread of two inserts also gets 11 blanks after it.
2. **A repair can move every page to the other side without mending anything, and doesn't say so.** Take `multiple 2`, `blank`, `chapter A`, `page 2`, `box 40 0 20 20 High`, `page 3`, `page 4`, `page 5`, `blank`. No blank can mend the box, and no page is displaced. The repair takes out both blanks, since fewer pages rank higher. The fault remains, and all four pages have changed sides, which only a check of the new plan shows.
3. **A mistyped `blank keep` is refused with misleading advice.** For `blank Keep` or `blank keep # why`, the message is ``expected `blank` ``. An editor who follows it gets a plain blank, which a repair may take out or move before the colophon.

## 2027-01-09, at 6206b65

**No bug was found.** This review looked where the one above didn't.

### What was tried
- 3,000 random books of up to 245 pages in up to 8 chapters, with varied printer's figures and a `multiple` up to 128. The checker's whole report matched a separate model byte for byte. The blanks in each gap of the repair matched a separate search, no other line changed, and a second repair changed nothing.
- The same books against the program as it was before the colophon ticket (b76461e). The 1,887 with no closing insert were repaired identically. The other 1,113 kept their length and their number of faults, and no check or table changed.
- Input that stalls for 70 seconds in the middle of a character, output that's left unread as long, non-blocking pipes, a terminal, a file size limit, signals, and a standard error that's closed, full or broken. No partial plan was passed or printed as a success.
- Two plans at once, repeated and misspelled options, files named `-`, `-x` and `help`, a repair appended to its own plan, and one saved with `2>&1`.
- Titles with half-width kana, emoji, variation selectors, Hebrew, `|` and color codes. Two byte-order marks, and the printer's figures given last.
- 200,000 accents in a spread's name, a title of 2 million words, 2 million comments, 500,000 empty chapters, 50,000 spreads of inserts and 50,000 `blank keep`. Each took under half a second.

### For the owner to decide
These keep the written rules too, and each plan has the same four measurements as above.

1. **A mistyped spread name lets a repair split a picture that was whole.** Take `multiple 2`, `blank`, `chapter A`, `page 2`, `spread right Wave`, `page 3`, `spread left Wave # redrawn`, `blank`. The comment is part of the name, so the check reports two missing halves, though the pages face each other. The repair takes out both blanks, which puts a turn between them. It exits with 1, but says only `2 faults in 2 pages.`, as many as before.
2. **Padding can land inside a bonus story or a long afterword.** Take `multiple 16`, `insert Title`, `chapter A`, `page 2`, `page 3`, `insert Bonus 1`, `insert Bonus 2`, `insert Bonus 3`. The repair puts 10 blanks before the story's last page, and exits with 0. It can't tell that page from a colophon.
3. **A repair can leave blanks in the middle of the story, and even displace a page by it.** Take `multiple 4`, `insert Title`, `chapter A`, `page 2`, `blank`, `blank`, `page 3`. The repair takes out one blank, since that's the fewest changes. Page 3, which was on its side, is now displaced, and it says `No faults in 4 pages.` Likewise, if a chapter is added below an earlier repair's padding, what's still needed of that padding stays between the chapters: 11 blanks in the case tried.
4. **Following the checker's advice buries the colophon for good.** For `multiple 8`, `insert Title`, `chapter A`, `page 2`, `page 3`, `insert Colophon`, it says `Add 4 at the end.` Once that's done the plan has no faults, so `--repair` leaves the four blanks after the colophon.
5. **`pageturn --repair book.plan > book.plan` loses the plan,** as README.md warns, and there's no option to repair a file in place. The message is ``the plan needs a line `multiple PAGES` ``, which doesn't say that the file is now empty.
