// Chooses how many blanks each gap gets.
//
// What's best from some gap on depends only on the number of pages before it, and repeats with the
// period of both the sides and the printer's multiple. So the search goes from the last gap to the
// first, and works out the best choice at each for every such number within one period.
import ./binding { side_of }
import ./gaps { Gap }
import ./paper { Paper }
import ./plan { Page, Plan, Positive }
import ./score { Score, gap_score, page_score }

pub const max_multiple = 128

// A number of blanks for a gap, and the best score that it allows from there to the book's end.
data Choice { blanks: Size, score: Score }

// Adding two or more here is never best. A pair of them can go to the end of the book instead,
// which moves no page to the other side and makes no score worse.
fn most_worth_trying(gap: Gap) -> Int {
  gap.given_blanks() + if gap.story_runs_on { 0 } else { 1 }
}

// Returns the best choice at `gap` for each number of pages before it. `later` has those of the
// next gap, and `page` is between the two.
fn choose(paper: Paper, gap: Gap, page: Page, later: [Choice]) -> List<Choice> {
  on_right = page_score(paper, page, :right)
  on_left = page_score(paper, page, :left)
  List.filled_by(later.size, before => {
    var best: Choice? = none
    for blanks in 0..=most_worth_trying(gap) {
      number = before + blanks + 1
      side = side_of(number)
      score = gap_score(gap, blanks, side)
        .plus(if side == :right { on_right } else { on_left })
        .plus(later[number % later.size].score)
      if best is not some(so_far) or score < so_far.score { best = Choice { blanks, score } }
    }

    best else panic("no blanks is always a choice")
  })
}

// The last gap only has to make up the printer's multiple.
fn choose_last(gap: Gap, before: Size, multiple: Positive) -> Choice {
  blanks = (-before).floor_mod(multiple)
  Choice { blanks, score: gap_score(gap, blanks, side_of(before + blanks + 1)) }
}

// Returns the number of blanks in each gap of the best repair.
pub fn best_blanks(plan: Plan, gaps: [Gap]) -> List<Size> {
  require plan.multiple <= max_multiple, gaps.size > 0

  last = gaps.size - 1
  if last == 0 { return [plan.multiple] }  // With no fixed pages, the book still needs one page.

  period = if plan.multiple % 2 == 0 { plan.multiple } else { 2 * plan.multiple }
  var choices = List.filled_by(period, before => choose_last(gaps[last], before, plan.multiple))
  var table = List.filled(gaps.size, List<Size>())
  table[last] = choices.map(choice => choice.blanks)
  for at in reverse 0..last {
    choices = choose(plan.paper, gaps[at], plan.pages[gaps[at].end], choices)
    table[at] = choices.map(choice => choice.blanks)
  }

  var blanks = List<Size>(), before = 0
  for row in table {
    blanks.push(row[before])
    before = (before + row[before] + 1) % period
  }

  blanks
}
