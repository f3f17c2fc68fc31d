// Chooses how many blanks each gap gets.
//
// What's best from some gap on depends only on the number of pages before it, and repeats with the
// period of both the sides and the printer's multiple. So the search goes from the last gap to the
// first, and works out the best choice at each for every such number within one period.
part proofs/search

import ./binding { side_of }
import ./gaps { Gap, lists_gaps }
import ./plan { Plan }
import ./ranking {
  Tally, has_no_needless_pair, is_allowed, is_best, is_better, is_preferred, keeps_the_story_whole,
  pages_from, sum_of, tally_at, tally_from, wins_a_tie,
}
import ./score { Score, gap_score, page_score }

pub const max_multiple = 128

// A number of blanks for a gap, and the best score that it allows from there to the book's end.
data Choice { blanks: Size, score: Score }

// Returns the last gap where more blanks count only as pages and changes. That's the end of the
// book, unless it has a closing insert.
fn find_spare_gap(gaps: [Gap]) -> Size {
  gaps.find_last_where(gap => {
    not (gap.follows_closing_insert or gap.is_inside_spread or gap.is_inside_chapter)
  }) else panic("the gap before the first fixed page is such a gap")
}

// Adding two or more before the spare gap, or inside a chapter, is never best. A pair of them can
// go to the spare gap instead, which moves no page to the other side and makes no score worse.
// Anywhere else, a whole period of them can be left out.
fn most_worth_trying(gap: Gap, is_before_spare_gap: Bool, period: Size) -> Int {
  if gap.story_runs_on { return gap.given_blanks() }
  gap.given_blanks() + if is_before_spare_gap or gap.is_inside_chapter { 1 } else { period }
}

// Returns the best choice of up to `most` blanks at `gap`, for each number of pages before it.
// `later` has those of the next gap.
fn choose(plan: Plan, gap: Gap, most: Size, later: [Choice]) -> List<Choice> {
  proved require gap.end < plan.pages.size
  claim is_best_row(plan, gap, most, later, result)

  on_right = page_score(plan.paper, plan.pages[gap.end], :right)
  on_left = page_score(plan.paper, plan.pages[gap.end], :left)
  var row = List<Choice>()
  row.reserve(later.size)
  for before in 0..later.size {
    invariant row.size == before

    // The row so far has the best choice for each smaller number of pages.
    invariant every done, choice in row { is_first_best(plan, gap, later, done, choice, most + 1) }

    var best: Choice? = none
    for blanks in 0..most + 1 {
      invariant if best is some(so_far) {
        is_first_best(plan, gap, later, before, so_far, blanks)
      } else {
        blanks == 0
      }

      number = before + blanks + 1
      side = side_of(number)
      score = gap_score(gap, blanks, side)
        .plus(if side == :right { on_right } else { on_left })
        .plus(later[number % later.size].score)
      prove tally_of(score) == outcome(plan, gap, later, before, blanks)
      if best is not some(so_far) or score < so_far.score { best = Choice { blanks, score } }
    }

    row.push(best else panic("no blanks is always a choice"))
  }

  row
}

// The last gap only has to make up the printer's multiple.
fn choose_last(plan: Plan, gap: Gap, before: Size) -> Choice {
  proved require plan.multiple <= max_multiple, gap.end == plan.pages.size
  claim ends_the_book(plan, gap, before, result)

  blanks = (-before).floor_mod(plan.multiple)
  Choice { blanks, score: gap_score(gap, blanks, side_of(before + blanks + 1)) }
}

// Returns the number of blanks in each gap of the best repair.
pub fn best_blanks(plan: Plan, gaps: [Gap]) -> List<Size> {
  proved require plan.multiple <= max_multiple, lists_gaps(gaps, plan.pages)
  claim is_best(plan, gaps, result)
  claim has_no_needless_pair(gaps, result)

  last = gaps.size - 1
  prove not gaps[0].follows_closing_insert
  if last == 0 { return [plan.multiple] }  // With no fixed pages, the book still needs one page.

  period = if plan.multiple % 2 == 0 { plan.multiple } else { 2 * plan.multiple }
  spare = find_spare_gap(gaps)
  prove is_spare(gaps, spare)
  var choices = List.filled_by(period, before => choose_last(plan, gaps[last], before))

  // Only the proof keeps the scores of every gap, which would take eight times the memory.
  var table = List.filled(gaps.size, List<Size>())
  table[last] = choices.map(choice => choice.blanks)
  spec var rows = gaps.map(_ => choices)
  for at in reverse 0..last {
    invariant is_solved(Solution { plan, gaps, period, spare, rows }, at) and rows[at] == choices
    invariant table.size == gaps.size
      and every done in at..gaps.size { has_blanks_of(table[done], rows[done]) }

    most = most_worth_trying(gaps[at], at < spare, period)
    choices = choose(plan, gaps[at], most, choices)
    table[at] = choices.map(choice => choice.blanks)
    spec rows = rows.with_item_at(at, choices)
  }

  var blanks = List<Size>(), before = 0
  spec solution = Solution { plan, gaps, period, spare, rows }
  spec var path: [Int] = [0]
  for at, row in table {
    // This is what the lemma below needs of the loop.
    invariant blanks.size == at and follows(solution, blanks, path)
    invariant 0 <= before < period and before == path[at]

    blanks.push(row[before])
    before = (before + row[before] + 1) % period
    spec path = path + [before]
  }

  proof following_it_is_best(solution, blanks, path)
  proof leaves_no_needless_pair(plan, gaps, blanks)
  blanks
}
