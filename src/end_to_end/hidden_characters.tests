// How the tool shows a plan's control characters and invisible ones.
import sim
import server/scenarios { run_command }
import /src/main { with_tool }
import /src/samples { book, left_half, lighthouse, right_half }
import ./tool { check, faulted, passed, repair, repaired }

test "control characters in a plan don't reach the terminal" with scenarios {
  with_tool(() => {
    report = run_command("--layout", input: book(["insert \u{1b}c", "spread left \u{1b}c"]))
    expect report.stdout.count("\u{fffd}c") == 2
    expect not check(book(["\u{1b}c"])).stderr.contains("\u{1b}")
  })
}

test "--repair names a page as --layout does" with scenarios {
  (line, name) = each(("blank keep", "blank"), ("insert \u{1b}c\u{200e}", "\u{fffd}c"))
  plan = book(["blank", line, "insert A", "surprise Y"])
  with_tool(() => {
    expect run_command("--layout", input: plan).stdout.contains("  2  {name}\n")
    expect repair(plan) == repaired(plan.replace_first("blank\n", ""), [
      "Took out 1 blank before {name} (line 7).",
      "No faults in 2 pages.",
    ])
  })
}

test "an invisible character is spelled out where it's the cause of a complaint" with scenarios {
  with_tool(() => {
    // Joining two files leaves the second one's byte-order mark in the middle.
    expect check(book(["blank", "\u{feff}chapter Two"])).stderr
      .starts_with("pageturn: line 7: `<U+FEFF>chapter` isn't one of: ")
    expect check(book(["blank", right_half, "{left_half}\u{200b}"])) == faulted([
      "Split spreads",
      `  "Storm": the left half is missing. The right is on page 2 (line 7).`,
      `  "Storm<U+200B>": the right half is missing. The left is on page 3 (line 9).`,
      "",
      "2 faults in 3 pages.",
    ])
  })
}

table Invisible      | text: Str   | spelling: Str {
  soft_hyphen        | "\u{ad}"    | "<U+00AD>"
  zero_width_space   | "\u{200b}"  | "<U+200B>"
  direction_mark     | "\u{200f}"  | "<U+200F>"
  hangul_filler      | "\u{3164}"  | "<U+3164>"
  byte_order_mark    | "\u{feff}"  | "<U+FEFF>"
  variation_selector | "\u{e0100}" | "<U+E0100>"
}

test "wherever an invisible character falls, it's harmless or it's shown" (invisible: Invisible)
    with scenarios {
  sound = lighthouse().replace("insert Character sketch", "")
  at = Sim.below(sound.size + 1)
  with_tool(() => {
    outcome = check("{sound[..at]}{invisible.text}{sound[at..]}")
    expect outcome == passed(["No faults in 8 pages."])
      or (outcome.stdout + outcome.stderr).contains(invisible.spelling)
  })
}
