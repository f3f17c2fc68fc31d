# Notes

## Open questions about the spec
None.

## Rules that must always hold
1. A spread passes only if its right half is on a right-hand page and its left half is on the page that faces it.
2. A surprise passes only on the first page seen after a turn.
3. Lettering passes only if none of it is cut off or swallowed by the spine, on the side where its page lands in the book.
4. A book passes only if its pages, blanks included, come to an exact multiple of the printer's figure.
5. Every displaced page is in one reported run, and the insertion that's named is the earliest behind that run.
6. Nothing that's sound is reported as a fault.
7. A plan with a line that can't be understood is refused, and never passed with that line skipped. Each page and mark of an accepted plan reaches the check, on the page that it was written under.
8. A repair changes only plain blanks, and adds none where the story runs on. Every other page keeps its order and its marks.
9. If any allowed repair has no faults, the printed plan has none. For a plan with faults that `--repair` accepts, no allowed repair is better by the order in README.md.
10. Checking the printed plan gives the same closing line and exit code as the repair gave, and repairing it again changes nothing.
11. A closing insert never costs a fault or a page, and as many blanks as possible go before it. A plan with no closing insert is repaired by README.md's order without its item on closing inserts.
12. `--repair` accepts a plan only if every spread has both halves, and the next fixed page after its right half is its left half. A check has no such limit.
13. Whatever is being printed, a failed write to standard output exits with 3, except at a closed pipe.

## Other rules that a user would notice
- Lettering that exactly touches a limit passes. A box that lies off the artwork is a fault, not a mistake in the plan.
- A box is one fault however many edges it crosses, and so is a spread.
- A spread with a missing half is a fault. A plan that gives the same half twice is refused.
- A spread's name is compared and shown in Unicode's composed form (NFC), so ガ or é is the same as one character or as two. Any run of spaces in it counts as one.
- A page has at most one half of a spread and one surprise. A blank can have no marks, even with `keep`.
- Insertions inside a run don't end it, as long as the magazine pages after them are still displaced.
- Magazine page numbers may skip or repeat, since advertisements are dropped and each issue starts again.
- No measurement has a default. A plan is refused if it lacks one, has no pages, or has margins that leave nothing to read.
- A length is never rounded: one that needs a fourth decimal place, or is beyond a kilometer, is refused.
- Lines end with LF or CR LF. Another kind of line break inside a line or a comment, such as a lone CR or U+2028, is refused, since a page or a mark could hide behind it.
- An invisible character is written as its code, such as `<U+200B>`, in a refusal and in the name of a spread that lacks a half. A byte-order mark is ignored only at the very start of a plan.
- A refusal that says what was expected gives every form of that line, as in ``expected `blank` or `blank keep` ``.
- Only a plan's first mistake is reported, and such a plan gets no verdict.
- A repair counts split spreads, and doesn't favor those that were whole. Where blanks can't keep two spreads whole at once, it may mend one and split the other.
- Two `chapter` lines are two chapters to a repair, even with the same title.
- Any `insert` that's the last fixed page is a closing insert, even a title page that's the plan's only page.
- A repair that leaves a blank after a closing insert doesn't say why.
- `--repair` refuses a `multiple` above 128 even in a plan with no faults, and tells of that before a spread that blanks can't mend.
- A spread's first half is the one that's listed first, even if that's its left half.
- A last line that has to be given an ending gets the first line's.
- A repaired plan keeps any control characters that it was given. The lines on standard error replace them, as a report does.
- If the repaired plan can't be written, no change and no closing line is told.

### Readings that the owner has settled
- Opening the cover isn't a turn, so a surprise on page 1 is a fault.
- A surprise may not stand on the left half of a spread, or on the left opposite a blank. To make a whole spread the surprise, mark its right half.
- A displaced page is a magazine page that has changed sides, so a shift by an even number of pages is none. Displacement alone isn't a fault.
- The insertion behind a run is the first of those that stand directly before it. If there's none, as when an advertisement is dropped, none is blamed. So:
  - `page 41`, `blank`, `blank`, `page 43` blames the first blank, though 43 would be displaced with neither.
  - `insert Title`, `page 40`, `page 41`, `page 113` blames none, though 113 would keep its side without the title.
  - `page 2`, `insert Sketch`, `page 2`, `page 3` is one run that blames none, though the last two pages would keep their sides without the sketch.
- Names that differ in a capital, a full-width letter or an invisible character are two spreads, and each is reported as lacking a half.
- `safety` doesn't apply at the spine, even if `gutter` is the smaller figure.
- The spine swallows the same width on every page.
- Lettering is measured at the book's size, so any scaling from the magazine's is done already.
- A closed pipe ends the program with 141, and not 3.
- The story doesn't run on across an `insert` or a `blank keep`. In `page 12`, `insert Sketch`, `page 13`, a repair may add blanks beside the sketch, and they count as blanks inside a chapter.
