// Applies every rule to a plan.
import ./binding { PageNumber }
import ./displacement { Run, displaced_runs, lists_displaced_runs }
import ./lettering { LostBox, is_lost, lists_lost_lettering, lost_lettering }
import ./plan { Plan, Positive, has_each_half_once }
import ./spreads { SplitSpread, is_split, lists_split_spreads, split_spreads }
import ./surprises { is_spoiled, lists_spoiled_surprises, spoiled_surprises }

pub data Findings {
  split_spreads: List<SplitSpread>,
  spoiled_surprises: List<PageNumber>,
  lost_lettering: List<LostBox>,
  pages_short: Int,
  displaced_runs: List<Run>,  // These explain faults, and aren't faults themselves.
}

// Returns the fewest pages to add to reach a count that the printer takes.
fn pages_short(count: Size, multiple: Positive) -> Int {
  claim 0 <= result < multiple and (count + result) % multiple == 0
  claim (result == 0) == (count % multiple == 0)

  over = count % multiple
  if over == 0 { 0 } else { multiple - over }
}

expect pages_short(32, 16) == 0
expect pages_short(33, 16) == 15
expect pages_short(3, Int.max_value()) == Int.max_value() - 3

spec fn is_fit_to_print(plan: Plan) -> Bool {
  plan.pages.size % plan.multiple == 0
    and (every number in 1..=plan.pages.size { not is_split(plan.pages, number) })
    and (every number in 1..=plan.pages.size { not is_spoiled(plan.pages, number) })
    and every index, page in plan.pages {
      every box in page.boxes { not is_lost(plan.paper, index + 1, box) }
    }
}

pub fn examine(plan: Plan) -> Findings {
  proved require has_each_half_once(plan.pages)

  // A book passes if it keeps every rule, and only then.
  claim (result.fault_count() == 0) == is_fit_to_print(plan)

  // Each list holds just what its rule finds in this plan.
  claim lists_split_spreads(result.split_spreads, plan.pages)
  claim lists_spoiled_surprises(result.spoiled_surprises, plan.pages)
  claim lists_lost_lettering(result.lost_lettering, plan.paper, plan.pages)
  claim lists_displaced_runs(result.displaced_runs, plan.pages)
  claim 0 <= result.pages_short < plan.multiple
  claim (plan.pages.size + result.pages_short) % plan.multiple == 0

  // Each entry is one fault, except for the runs, and a wrong page count is one more.
  claim result.fault_count()
    == result.split_spreads.size
      + result.spoiled_surprises.size
      + result.lost_lettering.size
      + if plan.pages.size % plan.multiple == 0 { 0 } else { 1 }

  Findings {
    split_spreads: split_spreads(plan.pages),
    spoiled_surprises: spoiled_surprises(plan.pages),
    lost_lettering: lost_lettering(plan.paper, plan.pages),
    pages_short: pages_short(plan.pages.size, plan.multiple),
    displaced_runs: displaced_runs(plan.pages),
  }
}

pub fn Findings.fault_count(self) -> Int {
  count_faults = if @pages_short == 0 { 0 } else { 1 }
  @split_spreads.size + @spoiled_surprises.size + @lost_lettering.size + count_faults
}
