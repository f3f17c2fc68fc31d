// Which repairs are allowed and which is best, for the search's claims. A repair is given as the
// number of blanks in each gap.
part proofs/ranking

import ./binding { Side, is_first_after_turn }
import ./gaps { Gap, lists_gaps }
import ./paper { is_wholly_readable }
import ./plan { Plan }

// What counts against a repair, most serious first. The fixed pages are left out, since every
// repair has as many.
pub spec data Tally {
  split: Int,
  spoiled: Int,
  lost: Int,
  blanks: Int,
  trailing: Int,  // the blanks after a closing insert
  inside: Int,
  changes: Int,
  displaced: Int,
}

pub spec fn is_better(a: Tally, b: Tally) -> Bool {
  if a.split != b.split { return a.split < b.split }
  if a.spoiled != b.spoiled { return a.spoiled < b.spoiled }
  if a.lost != b.lost { return a.lost < b.lost }
  if a.blanks != b.blanks { return a.blanks < b.blanks }
  if a.trailing != b.trailing { return a.trailing < b.trailing }
  if a.inside != b.inside { return a.inside < b.inside }
  if a.changes != b.changes { return a.changes < b.changes }
  a.displaced < b.displaced
}

pub spec fn sum_of(a: Tally, b: Tally) -> Tally {
  Tally {
    split: a.split + b.split,
    spoiled: a.spoiled + b.spoiled,
    lost: a.lost + b.lost,
    blanks: a.blanks + b.blanks,
    trailing: a.trailing + b.trailing,
    inside: a.inside + b.inside,
    changes: a.changes + b.changes,
    displaced: a.displaced + b.displaced,
  }
}

// The tally of a gap with `before` pages before it, and of the fixed page that follows, if any.
pub spec fn tally_at(plan: Plan, gap: Gap, before: Int, blanks: Int) -> Tally {
  number = before + blanks + 1
  next = plan.pages.get(gap.end)
  side: Side = if is_first_after_turn(number) { :right } else { :left }
  given = gap.end - gap.start
  Tally {
    split: if gap.is_inside_spread and (blanks > 0 or is_first_after_turn(number)) { 1 } else { 0 },
    spoiled: if next?.surprise is not none and not is_first_after_turn(number) { 1 } else { 0 },
    lost: if next is some(page) {
      page.boxes.count(box => not is_wholly_readable(plan.paper, side, box.area))
    } else {
      0
    },
    blanks,
    trailing: if gap.follows_closing_insert { blanks } else { 0 },
    inside: if gap.is_inside_chapter { blanks } else { 0 },
    changes: max(blanks - given, given - blanks),
    displaced: if next?.source is some(:magazine(original))
        and (number - original.number) % 2 != 0 {
      1
    } else {
      0
    },
  }
}

// The tally from gap `at`, which has `before` pages before it, to the end of the book.
pub spec fn tally_from(plan: Plan, gaps: [Gap], repair: [Size], at: Int, before: Int) -> Tally {
  decreases gaps.size - at

  if not (0 <= at < gaps.size == repair.size) {
    return Tally {
      split: 0,
      spoiled: 0,
      lost: 0,
      blanks: 0,
      trailing: 0,
      inside: 0,
      changes: 0,
      displaced: 0,
    }
  }

  sum_of(
    tally_at(plan, gaps[at], before, repair[at]),
    tally_from(plan, gaps, repair, at + 1, before + repair[at] + 1),
  )
}

// The number of pages from gap `at` to the end of the book.
pub spec fn pages_from(repair: [Size], at: Int) -> Int {
  decreases repair.size - at
  claim result >= 0

  if not (0 <= at < repair.size) { return 0 }
  if at == repair.size - 1 { repair[at] } else { repair[at] + 1 + pages_from(repair, at + 1) }
}

pub spec fn keeps_the_story_whole(gaps: [Gap], repair: [Size]) -> Bool {
  repair.size == gaps.size and every at, gap in gaps {
    if gap.story_runs_on { repair[at] <= gap.end - gap.start }
  }
}

pub spec fn is_allowed(plan: Plan, gaps: [Gap], repair: [Size]) -> Bool {
  keeps_the_story_whole(gaps, repair)
    and pages_from(repair, 0) >= 1
    and pages_from(repair, 0) % plan.multiple == 0
}

// From gap `at` on, `repair` has fewer blanks than `other` where they first differ, if they do.
pub spec fn wins_a_tie(repair: [Size], other: [Size], at: Int) -> Bool {
  decreases repair.size - at

  if not (0 <= at < repair.size == other.size) { return true }
  repair[at] < other[at] or (repair[at] == other[at] and wins_a_tie(repair, other, at + 1))
}

pub spec fn is_preferred(plan: Plan, gaps: [Gap], repair: [Size], other: [Size]) -> Bool {
  ours = tally_from(plan, gaps, repair, 0, 0)
  theirs = tally_from(plan, gaps, other, 0, 0)
  is_better(ours, theirs) or (ours == theirs and wins_a_tie(repair, other, 0))
}

pub spec fn is_best(plan: Plan, gaps: [Gap], repair: [Size]) -> Bool {
  is_allowed(plan, gaps, repair) and every other: List<Size> {
    if is_allowed(plan, gaps, other) { is_preferred(plan, gaps, repair, other) }
  }
}

// A reader never finds two plain blanks together inside a chapter, or after a closing insert.
pub spec fn has_no_stray_pair(gaps: [Gap], repair: [Size]) -> Bool {
  repair.size == gaps.size and every at, gap in gaps {
    if gap.is_inside_chapter or gap.follows_closing_insert { repair[at] <= 1 }
  }
}
