// Applies every rule to a plan.
import ./binding { PageNumber }
import ./displacement { Run, displaced_runs }
import ./lettering { LostBox, lost_lettering }
import ./plan { Plan, Positive }
import ./spreads { SplitSpread, split_spreads }
import ./surprises { spoiled_surprises }

pub data Findings {
  split_spreads: List<SplitSpread>,
  spoiled_surprises: List<PageNumber>,
  lost_lettering: List<LostBox>,
  pages_short: Int,
  displaced_runs: List<Run>,  // These explain faults, and aren't faults themselves.
}

// Returns the fewest pages to add to reach a count that the printer takes.
fn pages_short(count: Size, multiple: Positive) -> Int {
  claim 0 <= result < multiple and (count + result) % multiple == 0
  claim (result == 0) == (count % multiple == 0)

  over = count % multiple
  if over == 0 { 0 } else { multiple - over }
}

expect pages_short(32, 16) == 0
expect pages_short(33, 16) == 15
expect pages_short(3, Int.max_value()) == Int.max_value() - 3

pub fn examine(plan: Plan) -> Findings {
  Findings {
    split_spreads: split_spreads(plan.pages),
    spoiled_surprises: spoiled_surprises(plan.pages),
    lost_lettering: lost_lettering(plan.paper, plan.pages),
    pages_short: pages_short(plan.pages.size, plan.multiple),
    displaced_runs: displaced_runs(plan.pages),
  }
}

pub fn Findings.fault_count(self) -> Int {
  count_faults = if @pages_short == 0 { 0 } else { 1 }
  @split_spreads.size + @spoiled_surprises.size + @lost_lettering.size + count_faults
}
