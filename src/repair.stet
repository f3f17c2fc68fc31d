// Decides what `--repair` changes.
import ./findings { examine }
import ./gaps { Change, Gap, find_gaps, first_unmendable_half, has_unmendable_spread, lists_gaps }
import ./plan { Page, Plan, has_each_half_once }
import ./ranking { is_best }
import ./reader { Mistake }
import ./search { best_blanks, max_multiple }

// `changes` has each gap where `repair` differs from the given plan, in book order.
spec fn lists_changes(changes: [Change], gaps: [Gap], repair: [Size]) -> Bool {
  repair.size == gaps.size
    and changes
      == range_list(0, gaps.size)
        .filter(at => repair[at] != gaps[at].end - gaps[at].start)
        .map(at => Change { gap: gaps[at], blanks: repair[at] })
}

fn unmendable_spread(page: Page) -> Mistake {
  half = page.half else panic("an unmendable page has half of a spread")
  Mistake {
    line: page.line,
    message: "blanks can't mend the spread `{half.spread}`. "
      + "--repair needs its right half and then its left, with only plain blanks between them",
  }
}

// Returns the changes of the best repair, in book order.
pub fn best_changes(plan: Plan) -> List<Change> {
  proved require has_each_half_once(plan.pages)
  claim fails == (plan.multiple > 128 or has_unmendable_spread(plan.pages))
  claim if succeeds and examine(plan).fault_count() == 0 { result.is_empty() }
  claim if succeeds and examine(plan).fault_count() > 0 {
    found = find_gaps(plan.pages)
    best = best_blanks(plan, found)
    lists_gaps(found, plan.pages)
      and is_best(plan, found, best)
      and lists_changes(result, found, best)
  }

  if plan.multiple > max_multiple {
    message = "--repair takes a `multiple` of at most {max_multiple}, not {plan.multiple}"
    fail Mistake { line: none, message }
  }

  if examine(plan).fault_count() == 0 { return [] }
  gaps = find_gaps(plan.pages)

  // Such a half may belong to a picture that's whole, which the search wouldn't know to keep so.
  if first_unmendable_half(plan.pages, gaps) is some(index) {
    fail unmendable_spread(plan.pages[index])
  }

  blanks = best_blanks(plan, gaps)
  var changes = List<Change>()
  for at, gap in gaps {
    if blanks[at] != gap.given_blanks() { changes.push(Change { gap, blanks: blanks[at] }) }
  }

  changes
}
