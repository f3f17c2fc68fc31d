# Notes

## Open questions about the spec
- **Does opening the cover count as a turn?** Taken as no, so a surprise on page 1 is a fault.
- **May a surprise stand on the left half of a spread, or opposite a blank?** Taken as no: the spec says "only" the first page after a turn. To make a whole spread the surprise, mark its right half.
- **What is a displaced page?** Taken as a magazine page that has changed sides. A shift by an even number of pages changes nothing that a reader sees. Displacement alone isn't a fault.
- **Which insertion is behind a run?** Taken as the first of the insertions that stand directly before it, since taking that one out mends the run and moves no earlier magazine page. A run can also start with none, as when an advertisement is dropped, and then no insertion is blamed. Three cases could be read another way:
  - `page 41`, `blank`, `blank`, `page 43` blames the first blank, though 43 would be displaced with neither. The alternative is to blame the dropped page.
  - `insert Title`, `page 40`, `page 41`, `page 113` blames none, though 113 would keep its side without the title. The alternative is to blame the title, which 40 and 41 need.
  - `page 2`, `insert Sketch`, `page 2`, `page 3` is one run that blames none, though the last two pages would keep their sides without the sketch. The alternative is to start a second run there.
- **Are `Wave` and `wave` one spread?** Taken as no. Names that differ in a capital, a full-width letter or an invisible character are two spreads, and each is reported as lacking a half. The alternative is to ignore those differences.
- **Does `safety` apply at the spine?** Taken as no, even if `gutter` is the smaller figure. The alternative is to use the larger one there.
- **Does the spine swallow the same width on every page?** Taken as yes: the printer gives one figure for the book.
- **Are pages scaled down from the magazine's size?** Taken as done already: lettering is measured at the book's size.

## Rules that must always hold
1. A spread passes only if its right half is on a right-hand page and its left half is on the page that faces it.
2. A surprise passes only on the first page seen after a turn.
3. Lettering passes only if none of it is cut off or swallowed by the spine, on the side where its page lands in the book.
4. A book passes only if its pages, blanks included, come to an exact multiple of the printer's figure.
5. Every displaced page is in one reported run, and the insertion that's named is the earliest behind that run.
6. Nothing that's sound is reported as a fault.
7. A plan with a line that can't be understood is refused, and never passed with that line skipped. Each page and mark of an accepted plan reaches the check, on the page that it was written under.

## Other rules that a user would notice
- Lettering that exactly touches a limit passes. A box that lies off the artwork is a fault, not a mistake in the plan.
- A box is one fault however many edges it crosses, and so is a spread.
- A spread with a missing half is a fault. A plan that gives the same half twice is refused.
- A spread's name is compared and shown in Unicode's composed form (NFC), so ガ or é is the same as one character or as two. Any run of spaces in it counts as one.
- A page has at most one half of a spread and one surprise. A blank can have no marks.
- Insertions inside a run don't end it, as long as the magazine pages after them are still displaced.
- Magazine page numbers may skip or repeat, since advertisements are dropped and each issue starts again.
- No measurement has a default. A plan is refused if it lacks one, has no pages, or has margins that leave nothing to read.
- A length is never rounded: one that needs a fourth decimal place, or is beyond a kilometer, is refused.
- Lines end with LF or CR LF. Another kind of line break inside a line or a comment, such as a lone CR or U+2028, is refused, since a page or a mark could hide behind it.
- An invisible character is written as its code, such as `<U+200B>`, in a refusal and in the name of a spread that lacks a half. A byte-order mark is ignored only at the very start of a plan.
- Only a plan's first mistake is reported, and such a plan gets no verdict.
