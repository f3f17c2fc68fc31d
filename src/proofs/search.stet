// Why the choices that are best at each gap make up the best repair.
part of search

spec fn tally_of(score: Score) -> Tally {
  Tally {
    split: score.split_spreads,
    spoiled: score.spoiled_surprises,
    lost: score.lost_boxes,
    blanks: score.blanks,
    trails_off: score.trails_off,
    changes: score.changes,
    inside: score.blanks_inside_chapters,
    displaced: score.displaced_pages,
  }
}

// The tally of leaving this many blanks in the gap, and then going on as `later` says.
spec fn outcome(plan: Plan, gap: Gap, later: [Choice], before: Int, blanks: Int) -> Tally {
  here = tally_at(plan, gap, before, blanks)
  if later.is_empty() or before + blanks < 0 { return here }
  sum_of(here, tally_of(later[(before + blanks + 1) % later.size].score))
}

// `choice` is the first of the best among those with fewer than `tried` blanks.
spec fn is_first_best(
  plan: Plan,
  gap: Gap,
  later: [Choice],
  before: Int,
  choice: Choice,
  tried: Int,
) -> Bool {
  choice.blanks < tried
    and tally_of(choice.score) == outcome(plan, gap, later, before, choice.blanks)
    and every blanks in 0..tried {
      is_better(tally_of(choice.score), outcome(plan, gap, later, before, blanks))
        or (blanks >= choice.blanks
          and tally_of(choice.score) == outcome(plan, gap, later, before, blanks))
    }
}

spec fn is_best_row(plan: Plan, gap: Gap, most: Int, later: [Choice], row: [Choice]) -> Bool {
  row.size == later.size
    and every before, choice in row { is_first_best(plan, gap, later, before, choice, most + 1) }
}

spec fn ends_the_book(plan: Plan, gap: Gap, before: Int, choice: Choice) -> Bool {
  choice.blanks < plan.multiple
    and (before + choice.blanks) % plan.multiple == 0
    and tally_of(choice.score) == tally_at(plan, gap, before, choice.blanks)
}

// A row of choices for each gap, with a column for each number of pages within one period.
spec data Solution { plan: Plan, gaps: [Gap], period: Int, spare: Int, rows: [List<Choice>] }

spec fn most_tried(gap: Gap, is_before_spare_gap: Bool, period: Int) -> Int {
  added = if is_before_spare_gap or gap.is_inside_chapter { 1 } else { period }
  gap.end - gap.start + if gap.story_runs_on { 0 } else { added }
}

// The rows have the best choices at each gap from `first` on.
spec fn is_solved(solution: Solution, first: Int) -> Bool {
  Solution { plan, gaps, period, spare, rows } = solution
  last = gaps.size - 1
  0 <= first < gaps.size == rows.size
    and (period > 0 and period % 2 == 0 and period % plan.multiple == 0)
    and not (gaps[last].story_runs_on
      or gaps[last].is_inside_spread
      or gaps[last].is_inside_chapter)
    and gaps[last].end == plan.pages.size
    and (every at in first..gaps.size { rows[at].size == period })
    and (every before, choice in rows[last] { ends_the_book(plan, gaps[last], before, choice) })
    and every at in first..last {
      is_best_row(plan, gaps[at], most_tried(gaps[at], at < spare, period), rows[at + 1], rows[at])
    }
}

spec fn has_blanks_of(blanks: [Size], row: [Choice]) -> Bool {
  blanks.size == row.size and every before, choice in row { blanks[before] == choice.blanks }
}

// `repair` makes the solution's choices, and `path` has the column that it's in at each gap.
spec fn follows(solution: Solution, repair: [Size], path: [Int]) -> Bool {
  Solution { period, rows, .. } = solution
  period > 0
    and path.size == repair.size + 1 <= rows.size + 1
    and path[0] == 0
    and every at, blanks in repair {
      0 <= path[at] < rows[at].size
        and blanks == rows[at][path[at]].blanks
        and path[at + 1] == (path[at] + blanks + 1) % period
    }
}

proof fn whole_periods_change_nothing(count: Int, more: Int, period: Int, divisor: Int) {
  require count >= 0, more >= 0, period > 0, divisor > 0, period % divisor == 0
  claim (count % period + more) % divisor == (count + more) % divisor
}

// A fixed page fares the same wherever it lands on one side.
proof fn same_side(plan: Plan, gap: Gap, before: Int, blanks: Int, column: Int, tried: Int) {
  require before >= 0, blanks >= 0, column >= 0, tried >= 0
  require (before + blanks) % 2 == (column + tried) % 2

  spec a = tally_at(plan, gap, before, blanks)
  spec b = tally_at(plan, gap, column, tried)
  claim a.lost == b.lost and a.spoiled == b.spoiled and a.displaced == b.displaced
}

// Following the solution gives the score that it promises, and meets the multiple.
proof fn keeps_its_promise(solution: Solution, repair: [Size], path: [Int], at: Int, before: Int) {
  require is_solved(solution, 0), follows(solution, repair, path)
  require 0 <= at < solution.gaps.size == repair.size, before >= 0, before % 2 == path[at] % 2
  decreases repair.size - at
  claim tally_from(solution.plan, solution.gaps, repair, at, before)
    == tally_of(solution.rows[at][path[at]].score)
  claim (path[at] + pages_from(repair, at)) % solution.plan.multiple == 0

  Solution { plan, gaps, period, .. } = solution
  same_side(plan, gaps[at], before, repair[at], path[at], repair[at])
  if at < gaps.size - 1 {
    next = path[at] + repair[at] + 1
    whole_periods_change_nothing(next, 0, period, 2)
    whole_periods_change_nothing(next, pages_from(repair, at + 1), period, plan.multiple)
    keeps_its_promise(solution, repair, path, at + 1, before + repair[at] + 1)
  }
}

// The tally with `moved` more blanks at the end of the book, each counted as a change.
spec fn with_moved(tally: Tally, moved: Int) -> Tally {
  Tally { ..tally, blanks: tally.blanks + moved, changes: tally.changes + moved }
}

// No repair beats the solution. Where `other` has more blanks than the search tries, pairs of them
// are moved to the end of the book, and `moved` counts those so far.
proof fn is_unbeaten(
  solution: Solution,
  other: [Size],
  at: Int,
  before: Int,
  column: Int,
  moved: Int,
) {
  require is_solved(solution, 0), keeps_the_story_whole(solution.gaps, other)
  require 0 <= at < other.size, 0 <= column < solution.period, before >= 0, before % 2 == column % 2
  require moved >= 0, moved % 2 == 0
  require (column + moved + pages_from(other, at)) % solution.plan.multiple == 0
  decreases other.size - at
  claim not is_better(
    with_moved(tally_from(solution.plan, solution.gaps, other, at, before), moved),
    tally_of(solution.rows[at][column].score),
  )

  Solution { plan, gaps, period, spare, rows } = solution
  best = rows[at][column]
  if at < gaps.size - 1 {
    excess = max(other[at] - most_tried(gaps[at], at < spare, period) + 1, 0) / 2 * 2
    tried = other[at] - excess
    next = column + tried + 1
    same_side(plan, gaps[at], before, other[at], column, tried)
    is_unbeaten(solution, other, at + 1, before + other[at] + 1, next % period, moved + excess)
    prove not is_better(outcome(plan, gaps[at], rows[at + 1], column, tried), tally_of(best.score))
  }
}

// If `other` ties and has fewer blanks at some gap, the search would have chosen that number first.
proof fn wins_every_tie(
  solution: Solution,
  repair: [Size],
  path: [Int],
  other: [Size],
  at: Int,
  before: Int,
) {
  require is_solved(solution, 0), follows(solution, repair, path)
  require keeps_the_story_whole(solution.gaps, other)
  require 0 <= at < other.size == repair.size, before >= 0, before % 2 == path[at] % 2
  require (path[at] + pages_from(other, at)) % solution.plan.multiple == 0
  require tally_from(solution.plan, solution.gaps, other, at, before)
    == tally_of(solution.rows[at][path[at]].score)
  decreases repair.size - at
  claim wins_a_tie(repair, other, at)

  Solution { plan, gaps, period, rows, .. } = solution
  if at < gaps.size - 1 and other[at] <= repair[at] {
    next = path[at] + other[at] + 1
    same_side(plan, gaps[at], before, other[at], path[at], other[at])
    whole_periods_change_nothing(next, 0, period, 2)
    is_unbeaten(solution, other, at + 1, before + other[at] + 1, next % period, 0)
    prove not is_better(
      tally_of(rows[at][path[at]].score),
      outcome(plan, gaps[at], rows[at + 1], path[at], other[at]),
    )
    prove other[at] == repair[at]
    wins_every_tie(solution, repair, path, other, at + 1, before + other[at] + 1)
  }
}

proof fn following_it_is_best(solution: Solution, repair: [Size], path: [Int]) {
  require is_solved(solution, 0), follows(solution, repair, path)
  require repair.size == solution.gaps.size > 1
  claim is_best(solution.plan, solution.gaps, repair)

  Solution { plan, gaps, .. } = solution
  keeps_its_promise(solution, repair, path, 0, 0)
  prove keeps_the_story_whole(gaps, repair)
  prove every other: List<Size> {
    if is_allowed(plan, gaps, other) { is_preferred(plan, gaps, repair, other) }
  } by {
    is_unbeaten(solution, other, 0, 0, 0, 0)
    if tally_from(plan, gaps, other, 0, 0) == tally_from(plan, gaps, repair, 0, 0) {
      wins_every_tie(solution, repair, path, other, 0, 0)
    }
  }
}
