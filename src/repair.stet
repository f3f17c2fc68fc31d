// Decides what `--repair` changes.
import ./findings { examine }
import ./gaps { Gap, find_gaps, lists_gaps }
import ./invisible
import ./plan { Plan, has_each_half_once }
import ./ranking { is_best }
import ./search { best_blanks, max_multiple }
import ./unmendable { first_unmendable_half, has_unmendable_spread }

// A repair leaves this many blanks in the gap, which isn't the number that it was given.
pub data Change { gap: Gap, blanks: Size }

// Why a plan that reads well can't be repaired. `line` is that of the page with the spread's half.
pub type Refusal = large_multiple(Int) | unmendable_spread(name: Text, line: Int)

pub fn Refusal.describe(self) -> Text {
  match self {
    :large_multiple(multiple) =>
      "--repair takes a `multiple` of at most {max_multiple}, not {multiple}"
    :unmendable_spread(name, line) =>
      "line {line}: blanks can't mend the spread `{invisible.spell_out(name)}`. "
        + "--repair needs its right half and then its left, with only plain blanks between them"
  }
}

// `changes` has each gap where `repair` differs from the given plan, in book order.
spec fn lists_changes(changes: [Change], gaps: [Gap], repair: [Size]) -> Bool {
  repair.size == gaps.size
    and changes
      == range_list(0, gaps.size)
        .filter(at => repair[at] != gaps[at].end - gaps[at].start)
        .map(at => Change { gap: gaps[at], blanks: repair[at] })
}

// Returns the changes of the best repair, in book order.
pub fn best_changes(plan: Plan) -> List<Change> {
  proved require has_each_half_once(plan.pages)
  claim fails == (plan.multiple > 128 or has_unmendable_spread(plan.pages))
  claim if succeeds and examine(plan).fault_count() == 0 { result.is_empty() }
  claim if succeeds and examine(plan).fault_count() > 0 {
    found = find_gaps(plan.pages)
    best = best_blanks(plan, found)
    lists_gaps(found, plan.pages)
      and is_best(plan, found, best)
      and lists_changes(result, found, best)
  }

  if plan.multiple > max_multiple { fail Refusal.large_multiple(plan.multiple) }
  if examine(plan).fault_count() == 0 { return [] }
  gaps = find_gaps(plan.pages)

  // Such a half may belong to a picture that's whole, which the search wouldn't know to keep so.
  if first_unmendable_half(plan.pages, gaps) is some(index) {
    page = plan.pages[index]
    half = page.half else panic("an unmendable page has half of a spread")
    fail Refusal.unmendable_spread(half.spread, page.line)
  }

  blanks = best_blanks(plan, gaps)
  var changes = List<Change>()
  for at, gap in gaps {
    if blanks[at] != gap.given_blanks() { changes.push(Change { gap, blanks: blanks[at] }) }
  }

  changes
}
