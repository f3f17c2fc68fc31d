# Notes

## Open questions about the spec
None.

## Rules that must always hold
1. A spread passes only if its right half is on a right-hand page and its left half is on the page that faces it.
2. A surprise passes only on the first page seen after a turn.
3. Lettering passes only if none of it is cut off or swallowed by the spine, on the side where its page lands in the book.
4. A book passes only if its pages, blanks included, come to an exact multiple of the printer's figure.
5. Every displaced page is in one reported run, and the insertion that's named is the earliest behind that run.
6. Nothing that's sound is reported as a fault.
7. A plan with a line that can't be understood is refused, and never passed with that line skipped. Each page and mark of an accepted plan reaches the check, on the page that it was written under.
8. `--repair` accepts a plan only if every spread has both halves, and the next fixed page after its right half is its left half.
9. A repair changes only plain blanks, and adds none where the story runs on. Every other page keeps its order and its marks.
10. For a plan with faults, no allowed repair is better by the order in README.md. So the printed plan has no faults if any allowed repair has none, and as many blanks go before a closing insert as can without costing a fault or a page.
11. Checking the printed plan gives the same closing line and exit code as the repair gave, and repairing it again changes nothing.
12. Whatever is being printed, a failed write to standard output exits with 3, except at a closed pipe.

## Other rules that a user would notice

### Reading a plan
- Only a plan's first mistake is reported, and such a plan gets no verdict. A refusal that says what was expected gives every form of that line, as in ``expected `blank` or `blank keep` ``.
- No measurement has a default. A plan is refused if it lacks one, has no pages, or has margins that leave nothing to read.
- A length is never rounded: one that needs a fourth decimal place, or is beyond a kilometer, is refused.
- Lines end with LF or CR LF. Another kind of line break inside a line or a comment, such as a lone CR or U+2028, is refused, since a page or a mark could hide behind it. A byte-order mark is ignored only at the very start of a plan.
- Magazine page numbers may skip or repeat, since advertisements are dropped and each issue starts again.
- A page has at most one half of a spread and one surprise, and a plan that gives the same half twice is refused. A blank can have no marks, even with `keep`.
- A spread's name is compared and shown in Unicode's composed form (NFC), so ガ or é is the same as one character or as two. Any run of spaces in it counts as one. Names that differ in a capital, a full-width letter or an invisible character are two spreads.
- An invisible character is written as its code, such as `<U+200B>`, in a refusal and in the name of a spread that lacks a half.

### Checking
- A spread is one fault however it's split, and so is one that lacks a half. A box is one fault however many edges it crosses, even if it lies off the artwork.
- Opening the cover isn't a turn, so a surprise on page 1 is a fault. So is one on the left half of a spread, or on the left opposite a blank. To make a whole spread the surprise, mark its right half.
- Lettering that exactly touches a limit passes. It's measured at the book's size, so any scaling from the magazine's is done already.
- The spine swallows the same width on every page. `safety` doesn't apply there, even if `gutter` is the smaller figure.
- Insertions inside a run of displaced pages don't end it, as long as the magazine pages after them are still displaced.
- The insertion behind a run is the first of those that stand directly before it. If there's none, as when an advertisement is dropped, none is blamed. So:
  - `page 41`, `blank`, `blank`, `page 43` blames the first blank, though 43 would be displaced with neither.
  - `insert Title`, `page 40`, `page 41`, `page 113` blames none, though 113 would keep its side without the title.
  - `page 2`, `insert Sketch`, `page 2`, `page 3` is one run that blames none, though the last two pages would keep their sides without the sketch.

### Repairing
- `--repair` refuses a `multiple` above 128 even in a plan with no faults, and tells of that before a spread that blanks can't mend.
- The refusal of a spread gives the line of the half that's listed first, even if that's its left half.
- A repair counts split spreads, and doesn't favor those that were whole. Where blanks can't keep two spreads whole at once, it may mend one and split the other.
- Two `chapter` lines are two chapters to a repair, even with the same title.
- The story doesn't run on across an `insert` or a `blank keep`. In `page 12`, `insert Sketch`, `page 13`, a repair may add blanks beside the sketch, and they count as blanks inside a chapter.
- Any `insert` that's the last fixed page is a closing insert, even a title page that's the plan's only page. A repair that leaves a blank after one doesn't say why.
- A last line that has to be given an ending gets the first line's.
- A repaired plan keeps any control characters that it was given. The lines on standard error replace them, as a report does.
- If the repaired plan can't be written, no change and no closing line is told.
