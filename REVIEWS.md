# Reviews

## 2027-01-09, at f1e9c25

**No bug was found.**

### What was tried
- 20,000 random short plans against a separate model that ranks repairs one by one. They had closing inserts, spreads, surprises, boxes at the limits, `blank keep`, comments and titles that look like pages, byte-order marks, mixed line endings and no last ending. The printed plan, standard error and exit code matched byte for byte. So did the checker's closing line, and a second repair changed nothing.
- The example plan cut short at every byte, and with 4,000 random edits. Nothing panicked, and no repair of an edited plan lost a line other than a plain blank.
- Odd numbers (`1e1`, `1,5`, `11.9999`, full-width digits, 2^63), control and invisible characters, UTF-16, Shift JIS, and a header given twice.
- A link, a folder, a name that isn't UTF-8, closed and full outputs, and the program piped into itself.
- 200,000 blanks or boxes, 100,000 stray halves, and 2,000 pages with a spread across every chapter's end at `multiple 127`. Each took half a second or less. A 10 KB title over 2,000 pages makes a 20 MB `--layout` table, as README.md warns.

### For the owner to decide
These keep the written rules, but could hurt an editor. Each plan also has `size 112 174`, `bleed 3`, `safety 3` and `gutter 9`.

1. **A book can still trail off after its colophon, and nothing says why.** This is both of the open questions in NOTES.md. Take `multiple 16`, `insert Title`, `chapter A`, `page 2`, `page 3`, `insert Colophon`, `box 8 30 20 10 Printed in Japan`. The repair puts the colophon on page 5, adds 11 blanks after it, and exits with 0. On page 16 the box would run 4 mm into the spine, but on page 15 it would be sound, with one blank after it. A closing spread of two inserts also gets 11 blanks after it.
2. **A repair can move every page to the other side without mending anything, and doesn't say so.** Take `multiple 2`, `blank`, `chapter A`, `page 2`, `box 40 0 20 20 High`, `page 3`, `page 4`, `page 5`, `blank`. No blank can mend the box, and no page is displaced. The repair takes out both blanks, since fewer pages rank higher. The fault remains, and all four pages have changed sides, which only a check of the new plan shows.
3. **A mistyped `blank keep` is refused with misleading advice.** For `blank Keep` or `blank keep # why`, the message is ``expected `blank` ``. An editor who follows it gets a plain blank, which a repair may take out or move before the colophon.
