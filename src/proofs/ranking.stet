// What a closing insert does to the best repair, and what it may never cost.
part of ranking

// The tally as it would be if blanks after a closing insert didn't count.
spec fn tally_ignoring_closing_insert(plan: Plan, gaps: [Gap], repair: [Size]) -> Tally {
  Tally { ..tally_from(plan, gaps, repair, 0, 0), blanks_after_closing_insert: 0 }
}

spec fn is_best_ignoring_closing_insert(plan: Plan, gaps: [Gap], repair: [Size]) -> Bool {
  is_allowed(plan, gaps, repair) and every other: List<Size> {
    if is_allowed(plan, gaps, other) {
      ours = tally_ignoring_closing_insert(plan, gaps, repair)
      theirs = tally_ignoring_closing_insert(plan, gaps, other)
      is_better(ours, theirs) or (ours == theirs and wins_a_tie(repair, other, 0))
    }
  }
}

spec fn has_closing_insert(plan: Plan) -> Bool {
  any index, page in plan.pages {
    page.source is :insert(_)
      and every later in index + 1..plan.pages.size { plan.pages[later].source is :blank }
  }
}

spec fn has_same_faults_and_length(plan: Plan, gaps: [Gap], one: [Size], other: [Size]) -> Bool {
  a = tally_from(plan, gaps, one, 0, 0)
  b = tally_from(plan, gaps, other, 0, 0)
  a.split_spreads == b.split_spreads
    and a.spoiled_surprises == b.spoiled_surprises
    and a.lost_boxes == b.lost_boxes
    and pages_from(one, 0) == pages_from(other, 0)
}

// `plain` is the repair that would be chosen if blanks after a closing insert didn't count.
pub proof fn the_closing_insert_costs_nothing(
  plan: Plan,
  gaps: [Gap],
  best: List<Size>,
  plain: List<Size>,
) {
  require lists_gaps(gaps, plan.pages)
  require is_best(plan, gaps, best), is_best_ignoring_closing_insert(plan, gaps, plain)
  claim has_same_faults_and_length(plan, gaps, best, plain)
  claim if not has_closing_insert(plan) or best.last() == plain.last() { best == plain }

  tally_tells_length_and_last_gap(plan, gaps, best, 0, 0)
  tally_tells_length_and_last_gap(plan, gaps, plain, 0, 0)
  ties_have_one_winner(best, plain, 0)
}

// No repair that's as sound and as short has fewer blanks after the closing insert.
pub proof fn the_closing_insert_goes_latest(
  plan: Plan,
  gaps: [Gap],
  best: List<Size>,
  other: List<Size>,
) {
  require lists_gaps(gaps, plan.pages), has_closing_insert(plan), is_best(plan, gaps, best)
  require is_allowed(plan, gaps, other), has_same_faults_and_length(plan, gaps, best, other)
  claim best[best.size - 1] <= other[other.size - 1]

  tally_tells_length_and_last_gap(plan, gaps, best, 0, 0)
  tally_tells_length_and_last_gap(plan, gaps, other, 0, 0)
}

proof fn tally_tells_length_and_last_gap(
  plan: Plan,
  gaps: [Gap],
  repair: [Size],
  at: Int,
  before: Int,
) {
  require lists_gaps(gaps, plan.pages), 0 <= at < gaps.size == repair.size
  decreases gaps.size - at

  spec last = gaps.size - 1
  spec tally = tally_from(plan, gaps, repair, at, before)
  claim pages_from(repair, at) == tally.blanks + last - at
  claim tally.blanks_after_closing_insert
    == if gaps[last].follows_closing_insert { repair[last] } else { 0 }

  if at < last {
    tally_tells_length_and_last_gap(plan, gaps, repair, at + 1, before + repair[at] + 1)
  }
}

proof fn ties_have_one_winner(one: [Size], other: [Size], at: Int) {
  require 0 <= at <= one.size == other.size
  decreases one.size - at
  claim if wins_a_tie(one, other, at) and wins_a_tie(other, one, at) {
    every later in at..one.size { one[later] == other[later] }
  }

  if at < one.size { ties_have_one_winner(one, other, at + 1) }
}
