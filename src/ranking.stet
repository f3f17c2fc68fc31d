// Which repairs are allowed and which is best, for the search's claims. A repair is given as the
// number of blanks in each gap.
part proofs/ranking

import ./binding { Side, is_first_after_turn }
import ./gaps { Gap, lists_gaps }
import ./paper { is_wholly_readable }
import ./plan { Plan }

// What counts against a repair, most serious first. The fixed pages are left out, since every
// repair has as many. The search's `Score` has the same counts, but the two share no code, so that
// a slip in one can't change the other.
pub spec data Tally {
  split_spreads: Int,
  spoiled_surprises: Int,
  lost_boxes: Int,
  blanks: Int,
  blanks_after_closing_insert: Int,
  blanks_inside_chapters: Int,
  changes: Int,
  displaced_pages: Int,
}

pub spec fn is_better(a: Tally, b: Tally) -> Bool {
  if a.split_spreads != b.split_spreads { return a.split_spreads < b.split_spreads }
  if a.spoiled_surprises != b.spoiled_surprises { return a.spoiled_surprises < b.spoiled_surprises }
  if a.lost_boxes != b.lost_boxes { return a.lost_boxes < b.lost_boxes }
  if a.blanks != b.blanks { return a.blanks < b.blanks }
  if a.blanks_after_closing_insert != b.blanks_after_closing_insert {
    return a.blanks_after_closing_insert < b.blanks_after_closing_insert
  }

  if a.blanks_inside_chapters != b.blanks_inside_chapters {
    return a.blanks_inside_chapters < b.blanks_inside_chapters
  }

  if a.changes != b.changes { return a.changes < b.changes }
  a.displaced_pages < b.displaced_pages
}

pub spec fn sum_of(a: Tally, b: Tally) -> Tally {
  Tally {
    split_spreads: a.split_spreads + b.split_spreads,
    spoiled_surprises: a.spoiled_surprises + b.spoiled_surprises,
    lost_boxes: a.lost_boxes + b.lost_boxes,
    blanks: a.blanks + b.blanks,
    blanks_after_closing_insert: a.blanks_after_closing_insert + b.blanks_after_closing_insert,
    blanks_inside_chapters: a.blanks_inside_chapters + b.blanks_inside_chapters,
    changes: a.changes + b.changes,
    displaced_pages: a.displaced_pages + b.displaced_pages,
  }
}

// The tally of a gap with `before` pages before it, and of the fixed page that follows, if any.
pub spec fn tally_at(plan: Plan, gap: Gap, before: Int, blanks: Int) -> Tally {
  number = before + blanks + 1
  next = plan.pages.get(gap.end)
  side: Side = if is_first_after_turn(number) { :right } else { :left }
  given = gap.end - gap.start
  Tally {
    split_spreads: if gap.is_inside_spread and (blanks > 0 or is_first_after_turn(number)) {
      1
    } else {
      0
    },
    spoiled_surprises: if next?.surprise is not none and not is_first_after_turn(number) {
      1
    } else {
      0
    },
    lost_boxes: if next is some(page) {
      page.boxes.count(box => not is_wholly_readable(plan.paper, side, box.area))
    } else {
      0
    },
    blanks,
    blanks_after_closing_insert: if gap.follows_closing_insert { blanks } else { 0 },
    blanks_inside_chapters: if gap.is_inside_chapter { blanks } else { 0 },
    changes: max(blanks - given, given - blanks),
    displaced_pages: if next?.source is some(:magazine(original))
        and (number - original.number) % 2 != 0 {
      1
    } else {
      0
    },
  }
}

// The tally from gap `at`, which has `before` pages before it, to the end of the book.
pub spec fn tally_from(plan: Plan, gaps: [Gap], repair: [Size], at: Int, before: Int) -> Tally {
  decreases gaps.size - at

  if not (0 <= at < gaps.size == repair.size) {
    return Tally {
      split_spreads: 0,
      spoiled_surprises: 0,
      lost_boxes: 0,
      blanks: 0,
      blanks_after_closing_insert: 0,
      blanks_inside_chapters: 0,
      changes: 0,
      displaced_pages: 0,
    }
  }

  sum_of(
    tally_at(plan, gaps[at], before, repair[at]),
    tally_from(plan, gaps, repair, at + 1, before + repair[at] + 1),
  )
}

// The number of pages from gap `at` to the end of the book.
pub spec fn pages_from(repair: [Size], at: Int) -> Int {
  decreases repair.size - at
  claim result >= 0

  if not (0 <= at < repair.size) { return 0 }
  if at == repair.size - 1 { repair[at] } else { repair[at] + 1 + pages_from(repair, at + 1) }
}

pub spec fn keeps_the_story_whole(gaps: [Gap], repair: [Size]) -> Bool {
  repair.size == gaps.size and every at, gap in gaps {
    if gap.story_runs_on { repair[at] <= gap.end - gap.start }
  }
}

pub spec fn is_allowed(plan: Plan, gaps: [Gap], repair: [Size]) -> Bool {
  keeps_the_story_whole(gaps, repair)
    and pages_from(repair, 0) >= 1
    and pages_from(repair, 0) % plan.multiple == 0
}

// From gap `at` on, `repair` has fewer blanks than `other` where they first differ, if they do.
pub spec fn wins_a_tie(repair: [Size], other: [Size], at: Int) -> Bool {
  decreases repair.size - at

  if not (0 <= at < repair.size == other.size) { return true }
  repair[at] < other[at] or (repair[at] == other[at] and wins_a_tie(repair, other, at + 1))
}

pub spec fn is_preferred(plan: Plan, gaps: [Gap], repair: [Size], other: [Size]) -> Bool {
  ours = tally_from(plan, gaps, repair, 0, 0)
  theirs = tally_from(plan, gaps, other, 0, 0)
  is_better(ours, theirs) or (ours == theirs and wins_a_tie(repair, other, 0))
}

pub spec fn is_best(plan: Plan, gaps: [Gap], repair: [Size]) -> Bool {
  is_allowed(plan, gaps, repair) and every other: List<Size> {
    if is_allowed(plan, gaps, other) { is_preferred(plan, gaps, repair, other) }
  }
}

// A reader never finds two plain blanks together inside a chapter, or after a closing insert.
pub spec fn has_no_needless_pair(gaps: [Gap], repair: [Size]) -> Bool {
  repair.size == gaps.size and every at, gap in gaps {
    if gap.is_inside_chapter or gap.follows_closing_insert { repair[at] <= 1 }
  }
}
