// Puts the findings into words.
import ./binding { PageNumber, side_of }
import ./displacement { Run }
import ./findings { Findings }
import ./invisible
import ./lettering { LostBox }
import ./paper { Edge, Overrun }
import ./plan { Page, Plan }
import ./repair { Change }
import ./safe_text
import ./spreads { SplitSpread }

// Returns nothing for a section without entries. Entries quote the plan, which may hold control
// characters.
fn section(heading: Str, entries: [Text]) -> Text {
  if entries.is_empty() { return "" }
  lines = entries.map(entry => "  {safe_text.for_report(entry)}\n").join("")
  "{heading}\n{lines}\n"
}

fn page_at(plan: Plan, number: PageNumber) -> read Page {
  plan.pages.get(number - 1) else panic("findings only name pages of their plan")
}

// Names a page of the book, with the line of the plan to change.
fn locate(plan: Plan, number: PageNumber) -> Text {
  "page {number} (line {page_at(plan, number).line})"
}

fn how_halves_miss(right: PageNumber, left: PageNumber) -> Text {
  if left < right { return "the left half is read first" }
  between = left - right - 1
  if between == 0 { return "a page turn comes between its halves" }
  "its halves have {between.with_noun("page")} between them"
}

fn spread_entry(plan: Plan, spread: SplitSpread) -> Text {
  problem = match (spread.right, spread.left) {
    (some(right), some(left)) => "{how_halves_miss(right, left)}. "
      + "The right is on {locate(plan, right)} and the left on {locate(plan, left)}"
    (some(right), none) => "the left half is missing. The right is on {locate(plan, right)}"
    (none, some(left)) => "the right half is missing. The left is on {locate(plan, left)}"
    (none, none) => panic("a split spread has at least one half")
  }

  // A missing half may be in the plan, under a name that only looks the same.
  lacks_half = spread.right is none or spread.left is none
  name = if lacks_half { invisible.spell_out(spread.name) } else { spread.name }
  "\"{name}\": {problem}."
}

fn surprise_entry(plan: Plan, number: PageNumber) -> Text {
  title = page_at(plan, number).surprise else panic("a spoiled page has a surprise")
  problem = if number == 1 { "before any turn" } else { "in view while page {number - 1} is read" }
  "\"{title}\" is on {locate(plan, number)}, {problem}."
}

table crossing(edge: Edge) -> Str {
  :spine  => "into the spine"
  :outer  => "into the outer trim"
  :top    => "into the top trim"
  :bottom => "into the bottom trim"
}

fn describe_overrun(overrun: Overrun) -> Text {
  "{overrun.depth.text().without_trailing_zeros()} mm {crossing(overrun.edge)}"
}

fn lettering_entry(lost: LostBox) -> Text {
  overruns = lost.overruns.map(overrun => describe_overrun(overrun)).join(" and ")
  "\"{lost.box.words}\" on page {lost.page} (line {lost.box.line}) runs {overruns}."
}

fn page_count_entries(plan: Plan, pages_short: Int) -> List<Text> {
  if pages_short == 0 { return [] }
  count = plan.pages.size
  removal = if count > plan.multiple { ", or take out {count % plan.multiple}" } else { "" }
  ["{count} isn't a multiple of {plan.multiple}. Add {pages_short} at the end{removal}."]
}

fn cause_of(plan: Plan, run: Run) -> Text {
  if run.insertion is some(number) {
    return "The earliest insertion behind this is {locate(plan, number)}: "
      + page_at(plan, number).source.describe()
  }

  reason = if run.first == 1 {
    "opens the book, but was a right-hand page"
  } else {
    "and the page before it were both {side_of(run.first - 1).name}-hand pages"
  }

  "No insertion is behind this: {locate(plan, run.first)} {reason} in the magazine"
}

fn run_entry(plan: Plan, run: Run) -> Text {
  pages = if run.first == run.last {
    "Page {run.first} has"
  } else {
    "Pages {run.first} to {run.last} have"
  }

  "{pages} changed sides. {cause_of(plan, run)}."
}

pub fn verdict(plan: Plan, findings: Findings) -> Text {
  count = findings.fault_count()
  faults = if count == 0 { "No faults" } else { count.with_noun("fault") }
  "{faults} in {plan.pages.size.with_noun("page")}."
}

pub fn describe(plan: Plan, findings: Findings) -> Text {
  spreads = findings.split_spreads.map(spread => spread_entry(plan, spread))
  surprises = findings.spoiled_surprises.map(number => surprise_entry(plan, number))
  section("Split spreads", spreads)
    + section("Spoiled surprises", surprises)
    + section("Lost lettering", findings.lost_lettering.map(lost => lettering_entry(lost)))
    + section("Page count", page_count_entries(plan, findings.pages_short))
    + section("Displaced pages", findings.displaced_runs.map(run => run_entry(plan, run)))
    + "{verdict(plan, findings)}\n"
}

// `plan` is the one that was given, before the repair.
pub fn describe_change(plan: Plan, change: Change) -> Text {
  gained = change.blanks - change.gap.given_blanks()
  action = if gained > 0 { "Added" } else { "Took out" }
  place: Text = if plan.pages.get(change.gap.end) is some(next) {
    "before {safe_text.as_in_layout(next.source.describe())} (line {next.line})"
  } else {
    "at the end"
  }

  "{action} {gained.abs().with_noun("blank")} {place}."
}
