// Commands to run inside `with_tool`, and the results that tests expect of them.
import server/scenarios { CommandResult, run_command }

pub fn check(plan: Str) -> CommandResult { run_command("", input: plan) }

pub fn repair(plan: Str) -> CommandResult { run_command("--repair", input: plan) }

pub fn passed(lines: [Str]) -> CommandResult { CommandResult { stdout: lines.join("\n") + "\n" } }

pub fn faulted(lines: [Str]) -> CommandResult { CommandResult { ..passed(lines), exit_code: 1 } }

pub fn one_fault(heading: Str, entry: Str, pages: Int) -> CommandResult {
  faulted([heading, "  {entry}", "", "1 fault in {pages.with_noun("page")}."])
}

pub fn repaired(plan: Str, told: [Str], exit_code: Int = 0) -> CommandResult {
  CommandResult { exit_code, stdout: plan, stderr: told.join("\n") + "\n" }
}

pub fn refused(message: Str) -> CommandResult {
  CommandResult { exit_code: 2, stderr: "pageturn: {message}\n" }
}

pub fn unmendable(name: Str, line: Int) -> CommandResult {
  refused(
    "line {line}: blanks can't mend the spread `{name}`. "
      + "--repair needs its right half and then its left, with only plain blanks between them"
  )
}
