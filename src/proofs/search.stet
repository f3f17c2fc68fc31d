// Why the choices that are best at each gap make up the best repair.
part of search

spec fn tally_of(score: Score) -> Tally {
  Tally {
    split_spreads: score.split_spreads,
    spoiled_surprises: score.spoiled_surprises,
    lost_boxes: score.lost_boxes,
    blanks: score.blanks,
    blanks_after_closing_insert: score.blanks_after_closing_insert,
    blanks_inside_chapters: score.blanks_inside_chapters,
    changes: score.changes,
    displaced_pages: score.displaced_pages,
  }
}

// The tally of leaving this many blanks in the gap, and then going on as `later` says.
spec fn outcome(plan: Plan, gap: Gap, later: [Choice], before: Int, blanks: Int) -> Tally {
  here = tally_at(plan, gap, before, blanks)
  if later.is_empty() or before + blanks < 0 { return here }
  sum_of(here, tally_of(later[(before + blanks + 1) % later.size].score))
}

// `choice` is the first of the best among those with fewer than `tried` blanks.
spec fn is_first_best(
  plan: Plan,
  gap: Gap,
  later: [Choice],
  before: Int,
  choice: Choice,
  tried: Int,
) -> Bool {
  choice.blanks < tried
    and tally_of(choice.score) == outcome(plan, gap, later, before, choice.blanks)
    and every blanks in 0..tried {
      is_better(tally_of(choice.score), outcome(plan, gap, later, before, blanks))
        or (blanks >= choice.blanks
          and tally_of(choice.score) == outcome(plan, gap, later, before, blanks))
    }
}

spec fn is_best_row(plan: Plan, gap: Gap, most: Int, later: [Choice], row: [Choice]) -> Bool {
  row.size == later.size
    and every before, choice in row { is_first_best(plan, gap, later, before, choice, most + 1) }
}

spec fn ends_the_book(plan: Plan, gap: Gap, before: Int, choice: Choice) -> Bool {
  choice.blanks < plan.multiple
    and (before + choice.blanks) % plan.multiple == 0
    and tally_of(choice.score) == tally_at(plan, gap, before, choice.blanks)
}

// A row of choices for each gap, with a column for each number of pages within one period.
spec data Solution { plan: Plan, gaps: [Gap], period: Int, spare: Int, rows: [List<Choice>] }

spec fn most_tried(gap: Gap, is_before_spare_gap: Bool, period: Int) -> Int {
  added = if is_before_spare_gap or gap.is_inside_chapter { 1 } else { period }
  gap.end - gap.start + if gap.story_runs_on { 0 } else { added }
}

// The rows have the best choices at each gap from `first` on.
spec fn is_solved(solution: Solution, first: Int) -> Bool {
  Solution { plan, gaps, period, spare, rows } = solution
  last = gaps.size - 1
  0 <= first < gaps.size == rows.size
    and (period > 0 and period % 2 == 0 and period % plan.multiple == 0)
    and gaps[last].end == plan.pages.size
    and (every at in first..gaps.size { rows[at].size == period })
    and (every before, choice in rows[last] { ends_the_book(plan, gaps[last], before, choice) })
    and every at in first..last {
      is_best_row(plan, gaps[at], most_tried(gaps[at], at < spare, period), rows[at + 1], rows[at])
    }
}

spec fn has_blanks_of(blanks: [Size], row: [Choice]) -> Bool {
  blanks.size == row.size and every before, choice in row { blanks[before] == choice.blanks }
}

// `repair` makes the solution's choices, and `path` has the column that it's in at each gap.
spec fn follows(solution: Solution, repair: [Size], path: [Int]) -> Bool {
  Solution { period, rows, .. } = solution
  period > 0
    and path.size == repair.size + 1 <= rows.size + 1
    and path[0] == 0
    and every at, blanks in repair {
      0 <= path[at] < rows[at].size
        and blanks == rows[at][path[at]].blanks
        and path[at + 1] == (path[at] + blanks + 1) % period
    }
}

proof fn whole_periods_change_nothing(count: Int, more: Int, period: Int, divisor: Int) {
  require count >= 0, more >= 0, period > 0, divisor > 0, period % divisor == 0
  claim (count % period + more) % divisor == (count + more) % divisor
}

// A fixed page fares the same wherever it lands on one side.
proof fn same_side(plan: Plan, gap: Gap, before: Int, blanks: Int, column: Int, tried: Int) {
  require before >= 0, blanks >= 0, column >= 0, tried >= 0
  require (before + blanks) % 2 == (column + tried) % 2

  spec a = tally_at(plan, gap, before, blanks)
  spec b = tally_at(plan, gap, column, tried)
  claim a.lost_boxes == b.lost_boxes
    and a.spoiled_surprises == b.spoiled_surprises
    and a.displaced_pages == b.displaced_pages
}

// Following the solution gives the score that it promises, and meets the multiple.
proof fn keeps_its_promise(solution: Solution, repair: [Size], path: [Int], at: Int, before: Int) {
  require is_solved(solution, 0), follows(solution, repair, path)
  require 0 <= at < solution.gaps.size == repair.size, before >= 0, before % 2 == path[at] % 2
  decreases repair.size - at
  claim tally_from(solution.plan, solution.gaps, repair, at, before)
    == tally_of(solution.rows[at][path[at]].score)
  claim (path[at] + pages_from(repair, at)) % solution.plan.multiple == 0

  Solution { plan, gaps, period, .. } = solution
  same_side(plan, gaps[at], before, repair[at], path[at], repair[at])
  if at < gaps.size - 1 {
    next = path[at] + repair[at] + 1
    whole_periods_change_nothing(next, 0, period, 2)

    // The column drops whole periods, which the printer's multiple divides.
    whole_periods_change_nothing(next, pages_from(repair, at + 1), period, plan.multiple)
    keeps_its_promise(solution, repair, path, at + 1, before + repair[at] + 1)
  }
}

// No gap but the last has more blanks than the search tries there.
spec fn is_searched(solution: Solution, repair: [Size]) -> Bool {
  Solution { gaps, period, spare, .. } = solution
  repair.size == gaps.size
    and every at in 0..gaps.size - 1 { repair[at] <= most_tried(gaps[at], at < spare, period) }
}

// No repair within the search's reach beats the solution.
proof fn is_unbeaten(solution: Solution, other: [Size], at: Int, before: Int, column: Int) {
  require is_solved(solution, 0), is_searched(solution, other)
  require 0 <= at < other.size, 0 <= column < solution.period, before >= 0, before % 2 == column % 2
  require (column + pages_from(other, at)) % solution.plan.multiple == 0
  decreases other.size - at
  claim not is_better(
    tally_from(solution.plan, solution.gaps, other, at, before),
    tally_of(solution.rows[at][column].score),
  )

  Solution { plan, gaps, period, rows, .. } = solution
  best = rows[at][column]
  if at < gaps.size - 1 {
    next = column + other[at] + 1
    whole_periods_change_nothing(next, 0, period, 2)
    is_unbeaten(solution, other, at + 1, before + other[at] + 1, next % period)
    prove not is_better(
      outcome(plan, gaps[at], rows[at + 1], column, other[at]),
      tally_of(best.score),
    )
  }
}

// If `other` ties and has fewer blanks at some gap, the search would have chosen that number first.
proof fn wins_every_tie(
  solution: Solution,
  repair: [Size],
  path: [Int],
  other: [Size],
  at: Int,
  before: Int,
) {
  require is_solved(solution, 0), follows(solution, repair, path)
  require is_searched(solution, other)
  require 0 <= at < other.size == repair.size, before >= 0, before % 2 == path[at] % 2
  require (path[at] + pages_from(other, at)) % solution.plan.multiple == 0
  require tally_from(solution.plan, solution.gaps, other, at, before)
    == tally_of(solution.rows[at][path[at]].score)
  decreases repair.size - at
  claim wins_a_tie(repair, other, at)

  Solution { plan, gaps, period, rows, .. } = solution
  if at < gaps.size - 1 and other[at] <= repair[at] {
    next = path[at] + other[at] + 1
    same_side(plan, gaps[at], before, other[at], path[at], other[at])
    whole_periods_change_nothing(next, 0, period, 2)
    is_unbeaten(solution, other, at + 1, before + other[at] + 1, next % period)
    prove not is_better(
      tally_of(rows[at][path[at]].score),
      outcome(plan, gaps[at], rows[at + 1], path[at], other[at]),
    )
    prove other[at] == repair[at]
    wins_every_tie(solution, repair, path, other, at + 1, before + other[at] + 1)
  }
}

// `more` differs from `fewer` only in having an even number of blanks more in gap `changed`.
spec fn has_pairs_added(gaps: [Gap], fewer: [Size], more: [Size], changed: Int) -> Bool {
  0 <= changed < gaps.size == fewer.size
    and fewer.size == more.size
    and (every at in 0..gaps.size { at == changed or more[at] == fewer[at] })
    and more[changed] >= fewer[changed]
    and (more[changed] - fewer[changed]) % 2 == 0
}

// The tally once `gap` goes from `fewer` blanks to `more`, but for any spread that this splits.
spec fn with_pairs(tally: Tally, gap: Gap, fewer: Int, more: Int) -> Tally {
  given = gap.end - gap.start
  Tally {
    ..tally,
    blanks: tally.blanks + more - fewer,
    blanks_after_closing_insert: tally.blanks_after_closing_insert
      + if gap.follows_closing_insert { more - fewer } else { 0 },
    blanks_inside_chapters: tally.blanks_inside_chapters
      + if gap.is_inside_chapter { more - fewer } else { 0 },
    changes: tally.changes + max(more - given, given - more) - max(fewer - given, given - fewer),
  }
}

// Pairs of blanks move no page to the other side. `shift` counts those before gap `at`.
proof fn pairs_keep_the_sides(
  plan: Plan,
  gaps: [Gap],
  fewer: [Size],
  more: [Size],
  changed: Int,
  at: Int,
  before: Int,
  shift: Int,
) {
  require has_pairs_added(gaps, fewer, more, changed)
  require 0 <= at <= gaps.size, before >= 0, shift >= 0, shift % 2 == 0
  decreases gaps.size - at

  spec was = tally_from(plan, gaps, fewer, at, before)
  spec now = tally_from(plan, gaps, more, at, before + shift)
  claim now.split_spreads == was.split_spreads
    or (now.split_spreads > was.split_spreads and gaps[changed].is_inside_spread)
  claim Tally { ..now, split_spreads: was.split_spreads }
    == if at > changed {
      was
    } else {
      with_pairs(was, gaps[changed], fewer[changed], more[changed])
    }

  claim pages_from(more, at)
    == pages_from(fewer, at) + if at > changed { 0 } else { more[changed] - fewer[changed] }

  if at < gaps.size {
    same_side(plan, gaps[at], before, fewer[at], before + shift, more[at])
    next = before + fewer[at] + 1
    pairs_keep_the_sides(
      plan,
      gaps,
      fewer,
      more,
      changed,
      at + 1,
      next,
      shift + more[at] - fewer[at],
    )
  }
}

proof fn pages_cover_each_gap(repair: [Size], gap: Int, at: Int) {
  require 0 <= at <= gap < repair.size
  decreases gap - at
  claim pages_from(repair, at) >= repair[gap]

  if at < gap { pages_cover_each_gap(repair, gap, at + 1) }
}

// A repair that wins a tie with `fewer` wins it with `more`, which first differs at gap `changed`.
proof fn wins_with_more(repair: [Size], fewer: [Size], more: [Size], changed: Int, at: Int) {
  require 0 <= at <= changed < repair.size == fewer.size, fewer.size == more.size
  require fewer[changed] < more[changed],
    every earlier in 0..changed { fewer[earlier] == more[earlier] }
  decreases changed - at
  claim if wins_a_tie(repair, fewer, at) { wins_a_tie(repair, more, at) }

  if at < changed { wins_with_more(repair, fewer, more, changed, at + 1) }
}

// Gap `spare` is open, and blanks cost no more there than in any other. Only the last gap follows a
// closing insert.
spec fn is_spare(gaps: [Gap], spare: Int) -> Bool {
  0 <= spare < gaps.size
    and not (gaps[spare].story_runs_on or gaps[spare].follows_closing_insert)
    and not (gaps[spare].is_inside_spread or gaps[spare].is_inside_chapter)
    and every at in 0..gaps.size - 1 { not gaps[at].follows_closing_insert }
}

// A repair is a list of Sizes, so a proof that moves a pair of blanks to a gap has to know that the
// new count is a Size too. No real book comes near that limit.
spec fn has_room_for_a_pair(blanks: Int) -> Bool { blanks + 2 <= Size.largest() }

// A repair that's out of the search's reach loses to one that's nearer to it, which has a pair of
// blanks moved to the spare gap, or else a whole period of them left out.
proof fn is_preferred_to_any(solution: Solution, repair: [Size], path: [Int], other: [Size]) {
  require is_solved(solution, 0), follows(solution, repair, path)
  require repair.size == solution.gaps.size > 1, is_spare(solution.gaps, solution.spare)
  require is_allowed(solution.plan, solution.gaps, other)
  require has_room_for_a_pair(solution.gaps[solution.spare].end + solution.period)
  decreases 2 * pages_from(other, 0) - other[solution.spare]
  claim is_preferred(solution.plan, solution.gaps, repair, other)

  Solution { plan, gaps, period, spare, .. } = solution
  pages_cover_each_gap(other, spare, 0)

  // The spare gap is cut down first, so that it has room for a pair.
  beyond = ([spare] + range_list(0, gaps.size - 1)).first_where(
    at => other[at] > most_tried(gaps[at], at < spare, period)
  )
  if beyond is some(at) {
    is_moved = at < spare or gaps[at].is_inside_chapter
    fewer = other.with_item_at(at, other[at] - if is_moved { 2 } else { period })
    pairs_keep_the_sides(plan, gaps, fewer, other, at, 0, 0, 0)
    if is_moved {
      moved = fewer.with_item_at(spare, fewer[spare] + 2)
      pairs_keep_the_sides(plan, gaps, fewer, moved, spare, 0, 0, 0)
      is_preferred_to_any(solution, repair, path, moved)
      if at < spare { wins_with_more(repair, moved, other, at, 0) }
    } else {
      is_preferred_to_any(solution, repair, path, fewer)
    }
  } else {
    keeps_its_promise(solution, repair, path, 0, 0)
    is_unbeaten(solution, other, 0, 0, 0)
    if tally_from(plan, gaps, other, 0, 0) == tally_from(plan, gaps, repair, 0, 0) {
      wins_every_tie(solution, repair, path, other, 0, 0)
    }
  }
}

proof fn following_it_is_best(solution: Solution, repair: [Size], path: [Int]) {
  require is_solved(solution, 0), follows(solution, repair, path)
  require repair.size == solution.gaps.size > 1, is_spare(solution.gaps, solution.spare)
  require lists_gaps(solution.gaps, solution.plan.pages)
  require solution.period <= 2 * max_multiple  // So the spare gap has room for a pair.
  claim is_best(solution.plan, solution.gaps, repair)

  Solution { plan, gaps, .. } = solution
  keeps_its_promise(solution, repair, path, 0, 0)
  prove keeps_the_story_whole(gaps, repair)
  prove every other: List<Size> {
    if is_allowed(plan, gaps, other) { is_preferred(plan, gaps, repair, other) }
  } by {
    is_preferred_to_any(solution, repair, path, other)
  }
}

// A pair of blanks inside a chapter or after a closing insert would be better at the book's front.
proof fn leaves_no_needless_pair(plan: Plan, gaps: [Gap], best: [Size]) {
  require lists_gaps(gaps, plan.pages), is_best(plan, gaps, best), has_room_for_a_pair(best[0])
  claim has_no_needless_pair(gaps, best)

  needless = range_list(0, gaps.size).first_where(
    at => (gaps[at].is_inside_chapter or gaps[at].follows_closing_insert) and best[at] > 1
  )
  if needless is some(at) {
    fewer = best.with_item_at(at, best[at] - 2)
    moved = fewer.with_item_at(0, fewer[0] + 2)
    pairs_keep_the_sides(plan, gaps, fewer, best, at, 0, 0, 0)
    pairs_keep_the_sides(plan, gaps, fewer, moved, 0, 0, 0, 0)
    prove is_allowed(plan, gaps, moved)
    prove not is_preferred(plan, gaps, best, moved)
  }
}
