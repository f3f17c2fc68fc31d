# Notes

## Open questions about the spec
- **Does opening the cover count as a turn?** Taken as no, so a surprise on page 1 is a fault.
- **May a surprise stand on the left half of a spread, or opposite a blank?** Taken as no: the spec says "only" the first page after a turn. To make a whole spread the surprise, mark its right half.
- **What is a displaced page?** Taken as a magazine page that has changed sides. A shift by an even number of pages changes nothing that a reader sees. Displacement alone isn't a fault.
- **Which insertion is behind a run?** Taken as the earliest one since the last magazine page that kept its side. A run can also start with none, as when an advertisement is dropped, and then no insertion is blamed.
- **Does the spine swallow the same width on every page?** Taken as yes: the printer gives one figure for the book.
- **Are pages scaled down from the magazine's size?** Taken as done already: lettering is measured at the book's size.

## Rules that must always hold
1. A spread passes only if its right half is on a right-hand page and its left half is on the page that faces it.
2. A surprise passes only on the first page seen after a turn.
3. Lettering passes only if none of it is cut off or swallowed by the spine, on the side where its page lands in the book.
4. A book passes only if its pages, blanks included, come to an exact multiple of the printer's figure.
5. Every displaced page is in one reported run, and the insertion that's named is the earliest behind that run.
6. Nothing that's sound is reported as a fault.
7. A plan with a line that can't be understood is refused, and never passed with that line skipped. Each page and mark of an accepted plan reaches the check, on the page that it was written under.

## Other rules that a user would notice
- Lettering that exactly touches a limit passes. A box that lies off the artwork is a fault, not a mistake in the plan.
- A box is one fault however many edges it crosses, and so is a spread.
- A spread with a missing half is a fault. A plan that gives the same half twice is refused.
- A spread's name is compared and shown in Unicode's composed form (NFC), so ガ or é is the same as one character or as two. Any run of spaces in it counts as one.
- A page has at most one half of a spread and one surprise. A blank can have no marks.
- Insertions inside a run don't end it, as long as the magazine pages after them are still displaced.
- Magazine page numbers may skip or repeat, since advertisements are dropped and each issue starts again.
- No measurement has a default. A plan is refused if it lacks one, has no pages, or has margins that leave nothing to read.
- A length is never rounded: one with a fourth decimal place, or beyond a kilometer, is refused.
- Lines end with LF or CR LF. Another kind of line break inside a line or a comment, such as a lone CR or U+2028, is refused, since a page or a mark could hide behind it.
- An invisible character is written as its code, such as `<U+200B>`, in a refusal and in the name of a spread that lacks a half. A byte-order mark is ignored only at the very start of a plan.
- Only a plan's first mistake is reported, and such a plan gets no verdict.
