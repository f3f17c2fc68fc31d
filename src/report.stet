// Puts the findings into words.
import printf
import ./findings { Findings }
import ./plan { Plan }

// Returns nothing for a section without entries. Entries quote the plan, which may hold control
// characters.
fn section(heading: Str, entries: [Text]) -> Text {
  if entries.is_empty() { return "" }
  lines = entries.map(entry => "  {printf.replace_control_chars(entry)}\n").join("")
  "{heading}\n{lines}\n"
}

fn page_count_entries(plan: Plan, pages_short: Int) -> List<Text> {
  if pages_short == 0 { return [] }
  count = plan.pages.size
  removal = if count > plan.multiple { ", or take out {count % plan.multiple}" } else { "" }
  ["{count} isn't a multiple of {plan.multiple}. Add {pages_short} at the end{removal}."]
}

fn verdict(plan: Plan, findings: Findings) -> Text {
  count = findings.fault_count()
  faults = if count == 0 { "No faults" } else { count.with_noun("fault") }
  "{faults} in {plan.pages.size.with_noun("page")}.\n"
}

pub fn describe(plan: Plan, findings: Findings) -> Text {
  section("Page count", page_count_entries(plan, findings.pages_short)) + verdict(plan, findings)
}
