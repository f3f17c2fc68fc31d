// Decides what `--repair` changes.
import ./findings { examine }
import ./gaps { Change, find_gaps }
import ./plan { Plan, has_each_half_once }
import ./reader { Mistake }
import ./search { best_blanks, max_multiple }

// Returns the changes of the best repair, in book order.
pub fn best_changes(plan: Plan) -> List<Change> {
  proved require has_each_half_once(plan.pages)
  claim fails == (plan.multiple > 128)

  if plan.multiple > max_multiple {
    message = "--repair takes a `multiple` of at most {max_multiple}, not {plan.multiple}"
    fail Mistake { line: none, message }
  }

  if examine(plan).fault_count() == 0 { return [] }
  gaps = find_gaps(plan.pages)
  blanks = best_blanks(plan, gaps)
  var changes = List<Change>()
  for at, gap in gaps {
    if blanks[at] != gap.given_blanks() { changes.push(Change { gap, blanks: blanks[at] }) }
  }

  changes
}
