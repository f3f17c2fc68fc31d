// pageturn [--layout | --repair] [PLAN]
//
// Reads a page plan and prints its faults, or the plan as repaired. Only this module does any input
// or output.
must only panic explicitly

import cli
import io
import ./findings { Findings, examine }
import ./layout
import ./plan { Plan, has_each_half_once }
import ./reader { Mistake, read_plan }
import ./repair { best_changes }
import ./report
import ./rewrite { rewrite }
import ./safe_text
import ./unmendable { has_unmendable_spread }

// The claims write these codes out, so that a slip in a constant can't change a claim as well.
const exit_passed: u8 = 0
const exit_faults: u8 = 1
const exit_refused: u8 = 2  // The plan can't be read, or can't be repaired.
const exit_output_lost: u8 = 3

// Checks the page plan of a comic that's bound on the right. With no PLAN, reads standard input.
data Options {
  plan: cli.FileOrDash?,
  layout: Bool,  // first show which pages face each other
  repair: Bool,  // print the best plan that adding and taking out blanks can make
} where not (layout and repair), "--repair prints a plan, so it can't be used with --layout"

Options is cli.Cli { plan as "PLAN" }

fn read_text(options: Options) -> Text {
  path = if options.plan is some(file) { file.path() } else { none }
  io.reader_or_stdin(path).read_all().into_text()
    else fail Mistake { line: none, message: "the plan isn't UTF-8 text" }
}

fn stop(exit_code: u8, message: Str) -> u8 {
  io.report(exit_code, "pageturn: {safe_text.for_refusal(message)}")
}

fn exit_code_for(findings: Findings) -> u8 {
  if findings.fault_count() == 0 { exit_passed } else { exit_faults }
}

fn output_lost(what: Str, cause: io.Error) -> u8 {
  stop(exit_output_lost, "{what} is incomplete: {cause}")
}

fn print_help(lines: [LogLine]) -> u8 {
  io.with_stdout(add => for line in lines { add("{line}\n") }) catch e {
    return output_lost("the help", e)
  }

  exit_passed
}

fn print_check(plan: Plan, shows_layout: Bool) -> u8 {
  proved require has_each_half_once(plan.pages)

  // The plan is checked and drawn as it stands, and what's reported is what the check found.
  claim examine called and report.describe called and io.with_stdout called
  claim before examine(checked) { checked == plan }
  claim before layout.draw(pages) { pages == plan.pages }
  claim before report.describe(checked, found) { last examine(checked) returned found }

  claim if io.with_stdout returned _ {
    every examine(_) returned found {
      result == if found.fault_count() == 0 { 0 } else { 1 }
    }
  }

  findings = examine(plan)
  var output = if shows_layout { layout.draw(plan.pages) + "\n" } else { "" }
  output.add(report.describe(plan, findings))
  io.with_stdout(add => add(output)) catch e { return output_lost("the report", e) }

  exit_code_for(findings)
}

// `plan` is what was read from `text`.
fn print_repair(text: Str, plan: Plan) -> u8 {
  proved require has_each_half_once(plan.pages)

  // Just these plans are refused, and nothing is printed for them.
  spec is_refused = plan.multiple > 128 or has_unmendable_spread(plan.pages)
  claim (io.with_stdout never called) == is_refused
  claim if is_refused { result == 2 }

  // What's printed is the given text with the best changes.
  claim before rewrite(given, pages, made) {
    given == text and pages == plan.pages and last best_changes(plan) returned made
  }

  claim before read_plan(printed) { last rewrite returned rewritten and rewritten == printed }
  claim if result <= 1 {
    last read_plan(checked) returned _ and io.printed() == checked
  }

  // The closing line and the exit code are those of checking what was printed. Until then, only the
  // given plan is checked.
  claim after read_plan(_) returned repaired { examine(repaired) called }
  claim before examine(checked) {
    if read_plan never called { checked == plan } else { last read_plan returned checked }
  }

  claim before report.verdict(checked, found) {
    last read_plan returned given and given == checked and last examine(checked) returned found
  }

  claim if io.with_stdout returned _ { result <= 1 }
  claim if result <= 1 {
    last examine returned found and (result == 0) == (found.fault_count() == 0)
  }

  changes = best_changes(plan) catch refusal { return stop(exit_refused, refusal.describe()) }
  output = rewrite(text, plan.pages, changes)

  // The verdict comes from the printed text, so it's the one that checking that text will give.
  repaired = read_plan(output) catch _ { panic("a repaired plan can be read") }
  findings = examine(repaired)
  io.with_stdout(add => add(output)) catch e { return output_lost("the repaired plan", e) }

  for change in changes { io.print_error(report.describe_change(plan, change)) }
  io.print_error(report.verdict(repaired, findings))
  exit_code_for(findings)
}

fn main() -> u8 {
  // Whatever is printed goes through `io.with_stdout`. `cli` can't tell of a failed write, so it
  // never prints the help.
  claim if io.with_stdout failed _ { result == 3 }
  claim never uses Stdout except [io.with_stdout, cli.read, cli.report]
  claim never uses Console except [io.with_stdout, cli.read, cli.report]
  claim before cli.read<Options>(prints_help: prints_help) { not prints_help }
  claim before cli.report(e) { e.reason != :help }

  // Only a failed read or the reader turns a plan away, and the reader gets all of its text.
  claim (cli.read returned _) == (read_text called)
  claim (read_text returned _) == (read_plan called)
  claim after read_text(_) returned text { read_plan(text) called }
  claim if read_text called and read_plan never returned _ { result == 2 }

  // A plan that's read is repaired with --repair, and checked without it.
  claim (print_repair called)
    == (read_plan returned _ and last cli.read<Options> returned asked and asked.repair)
  claim (print_check called) == (read_plan returned _ and print_repair never called)
  claim never uses rewrite except [print_repair]
  claim never uses report.describe except [print_check]
  claim never uses layout.draw except [print_check]

  // Each gets the plan that all of the text makes, and has the last word.
  claim before print_check(plan, _) {
    last read_text returned text and last read_plan(text) returned plan
  }

  claim before print_repair(text, plan) {
    last read_text returned text and last read_plan(text) returned plan
  }

  claim every print_check(_, _) returned code { result == code }
  claim every print_repair(_, _) returned code { result == code }

  options = cli.read<Options>("pageturn", prints_help: false) catch e {
    return if e.reason == :help { print_help(e.help) } else { cli.report(e) }
  }

  text = read_text(options) catch e {
    return match e {
      Mistake(mistake) => stop(exit_refused, mistake.describe())
      io.Error(cause) => stop(exit_refused, "{cause}")
    }
  }

  plan = read_plan(text) catch mistake { return stop(exit_refused, mistake.describe()) }
  if options.repair { print_repair(text, plan) } else { print_check(plan, options.layout) }
}
