// These tests run the real main on a simulated machine.
import sim
import system { FakeDisk, FakeEnv, FakeLog, FakeStdin, FakeStdout }
import server/scenarios { CommandResult, run_command, start_command, write_file }
import ./model
import ./samples { book }

fn with_tool(scene: fn()) {
  plan = book(["blank", "blank"], multiple: 2)
  scenarios.run(main, autostart: false, files: [("book.plan", plan)], scene)
}

fn check(plan: Str) -> CommandResult { run_command("", input: plan) }

fn passed(lines: [Str]) -> CommandResult { CommandResult { stdout: lines.join("\n") + "\n" } }

fn faulted(lines: [Str]) -> CommandResult { CommandResult { ..passed(lines), exit_code: 1 } }

fn refused(message: Str) -> CommandResult {
  CommandResult { exit_code: 2, stderr: "pageturn: {message}\n" }
}

const lighthouse: [u8] = embed "../examples/lighthouse.plan"

test "one inserted sketch is behind all four faults of the example" with scenarios {
  with_tool(() => {
    write_file("lighthouse.plan", lighthouse)
    expect run_command("lighthouse.plan") == faulted([
      "Split spreads",
      `  "The wave": a page turn comes between its halves. `
        + "The right is on page 5 (line 17) and the left on page 6 (line 19).",
      "",
      "Spoiled surprises",
      `  "The keeper is her father" is on page 7 (line 22), in view while page 6 is read.`,
      "",
      "Lost lettering",
      `  "Hold on!" on page 6 (line 21) runs 7 mm into the spine.`,
      "",
      "Page count",
      "  9 isn't a multiple of 8. Add 7 at the end, or take out 1.",
      "",
      "Displaced pages",
      "  Pages 5 to 8 have changed sides. "
        + "The earliest insertion behind this is page 4 (line 14): Character sketch.",
      "",
      "4 faults in 9 pages.",
    ])

    mended = lighthouse.utf8_lossy().replace("insert Character sketch", "")
    expect check(mended) == passed(["No faults in 8 pages."])
  })
}

test "every kind of page counts toward the printer's multiple" with scenarios {
  pages: List<Str> = ["insert Title", "chapter One", "page 2", "page 3", "blank"]
  with_tool(() => {
    expect check(book(pages, multiple: 4)) == passed(["No faults in 4 pages."])
    expect check(book(pages + ["blank"], multiple: 4)) == faulted([
      "Page count",
      "  5 isn't a multiple of 4. Add 3 at the end, or take out 1.",
      "",
      "1 fault in 5 pages.",
    ])

    expect check(book(pages, multiple: 16)) == faulted([
      "Page count",
      "  4 isn't a multiple of 16. Add 12 at the end.",
      "",
      "1 fault in 4 pages.",
    ])
  })
}

const right_half = "insert R\nspread right Storm"
const left_half = "insert L\nspread left Storm"

fn one_fault(heading: Str, entry: Str, pages: Int) -> CommandResult {
  faulted([heading, "  {entry}", "", "1 fault in {pages.with_noun("page")}."])
}

test "a spread passes with its halves facing, right then left" with scenarios {
  with_tool(() => {
    expect check(book(["blank", right_half, left_half])) == passed(["No faults in 3 pages."])
  })
}

test "a spread fails if it's split, reversed or incomplete" with scenarios {
  with_tool(() => {
    expect check(book([right_half, left_half])) == one_fault(
      "Split spreads",
      `"Storm": a page turn comes between its halves. `
        + "The right is on page 1 (line 6) and the left on page 2 (line 8).",
      pages: 2,
    )

    expect check(book(["blank", left_half, right_half])) == one_fault(
      "Split spreads",
      `"Storm": the left half is read first. `
        + "The right is on page 3 (line 9) and the left on page 2 (line 7).",
      pages: 3,
    )

    // Each half is on its own side here, but in a different opening.
    expect check(book(["blank", right_half, "blank", "blank", left_half])) == one_fault(
      "Split spreads",
      `"Storm": its halves have 2 pages between them. `
        + "The right is on page 2 (line 7) and the left on page 5 (line 11).",
      pages: 5,
    )

    expect check(book(["blank", right_half, "insert L", "spread left Calm"])) == faulted([
      "Split spreads",
      `  "Storm": the left half is missing. The right is on page 2 (line 7).`,
      `  "Calm": the right half is missing. The left is on page 3 (line 9).`,
      "",
      "2 faults in 3 pages.",
    ])
  })
}

// Unicode defines each pair as the same text, and an editor shows no difference.
const same_names: List<(Str, Str)> = [
  ("\u{30ac}", "\u{30ab}\u{3099}"),        // ガ
  ("\u{d30c}", "\u{1111}\u{1161}"),        // 파
  ("La mar\u{e9}e", "La mare\u{301}e"),    // é
  ("e\u{323}\u{302}", "e\u{302}\u{323}"),  // ệ
]

test "a spread's name is the same however its accents are encoded" with scenarios {
  (name, respelled) = each(same_names)
  pages = "blank\ninsert R\nspread right {name}\ninsert L"
  with_tool(() => {
    expect check(book([pages, "spread left {respelled}"])) == passed(["No faults in 3 pages."])
    expect check(book([pages, "spread right {respelled}"])).stderr
      .ends_with("is already on line 8\n")
  })
}

test "an accent or a capital makes another name" with scenarios {
  (name, other) = each(("カ", "ガ"), ("Wave", "wave"))
  with_tool(() => {
    expect check(book([
      "blank",
      "insert R\nspread right {name}",
      "insert L\nspread left {other}",
    ])).stdout.ends_with("2 faults in 3 pages.\n")
  })
}

test "a surprise passes only on the first page after a turn" with scenarios {
  reveal_page = "insert Unmasked\nsurprise It was Aki"
  with_tool(() => {
    expect check(book(["blank", reveal_page])) == passed(["No faults in 2 pages."])
    expect check(book([reveal_page]))
      == one_fault("Spoiled surprises", `"It was Aki" is on page 1 (line 6), before any turn.`, 1)
    expect check(book(["blank", "blank", reveal_page])) == one_fault(
      "Spoiled surprises",
      `"It was Aki" is on page 3 (line 8), in view while page 2 is read.`,
      pages: 3,
    )
  })
}

test "a spread is a surprise by its right half, and not by its left" with scenarios {
  with_tool(() => {
    expect check(book(["blank", right_half, "surprise Wave", left_half])).exit_code == 0
    expect check(book(["blank", right_half, left_half, "surprise Wave"])).exit_code == 1
  })
}

test "lettering that was safe is lost when its page changes sides" with scenarios {
  page = "insert Talk\nbox 6.5 50 20 30 Wait!\nbox 50 50 20 30 Why?"
  with_tool(() => {
    expect check(book([page])) == passed(["No faults in 1 page."])
    expect check(book(["blank", page]))
      == one_fault("Lost lettering", `"Wait!" on page 2 (line 8) runs 5.5 mm into the spine.`, 2)
  })
}

test "a box is one fault, however many edges it crosses" with scenarios {
  with_tool(() => {
    expect check(book(["insert Blast", "box 0 0 118 180 BOOM"])) == one_fault(
      "Lost lettering",
      `"BOOM" on page 1 (line 7) runs 12 mm into the spine and 6 mm into the outer trim `
        + "and 6 mm into the top trim and 6 mm into the bottom trim.",
      pages: 1,
    )
  })
}

test "displaced pages are explained, but aren't faults" with scenarios {
  pages: List<Str> = ["chapter One", "page 40", "insert Sketch", "page 41", "blank", "page 42"]
  with_tool(() => {
    expect check(book(pages + ["page 43", "blank", "page 44", "page 46"])) == passed([
      "Displaced pages",
      "  Page 1 has changed sides. No insertion is behind this: "
        + "page 1 (line 7) opens the book, but was a right-hand page in the magazine.",
      "  Pages 5 to 6 have changed sides. "
        + "The earliest insertion behind this is page 4 (line 10): blank.",
      "  Page 9 has changed sides. No insertion is behind this: "
        + "page 9 (line 15) and the page before it were both right-hand pages in the magazine.",
      "",
      "No faults in 9 pages.",
    ])
  })
}

test "`blank keep` is checked and shown as a blank" with scenarios {
  with_tool(() => {
    expect check(book(["blank keep", "chapter One", "page 5"], multiple: 2)) == passed([
      "Displaced pages",
      "  Page 2 has changed sides. The earliest insertion behind this is page 1 (line 6): blank.",
      "",
      "No faults in 2 pages.",
    ])
  })
}

test "control characters in a plan don't reach the terminal" with scenarios {
  with_tool(() => {
    report = run_command("--layout", input: book(["insert \u{1b}c", "spread left \u{1b}c"]))
    expect report.stdout.count("\u{fffd}c") == 2
    expect not check(book(["\u{1b}c"])).stderr.contains("\u{1b}")
  })
}

test "an invisible character is spelled out where it's the cause of a complaint" with scenarios {
  with_tool(() => {
    // Joining two files leaves the second one's byte-order mark in the middle.
    expect check(book(["blank", "\u{feff}chapter Two"])).stderr
      .starts_with("pageturn: line 7: `<U+FEFF>chapter` isn't one of: ")
    expect check(book(["blank", right_half, "{left_half}\u{200b}"])) == faulted([
      "Split spreads",
      `  "Storm": the left half is missing. The right is on page 2 (line 7).`,
      `  "Storm<U+200B>": the right half is missing. The left is on page 3 (line 9).`,
      "",
      "2 faults in 3 pages.",
    ])
  })
}

table Invisible      | text: Str   | spelling: Str {
  soft_hyphen        | "\u{ad}"    | "<U+00AD>"
  zero_width_space   | "\u{200b}"  | "<U+200B>"
  direction_mark     | "\u{200f}"  | "<U+200F>"
  hangul_filler      | "\u{3164}"  | "<U+3164>"
  byte_order_mark    | "\u{feff}"  | "<U+FEFF>"
  variation_selector | "\u{e0100}" | "<U+E0100>"
}

test "wherever an invisible character falls, it's harmless or it's shown" (invisible: Invisible)
    with scenarios {
  sound = lighthouse.utf8_lossy().replace("insert Character sketch", "")
  at = Sim.below(sound.size + 1)
  with_tool(() => {
    outcome = check("{sound[..at]}{invisible.text}{sound[at..]}")
    expect outcome == passed(["No faults in 8 pages."])
      or (outcome.stdout + outcome.stderr).contains(invisible.spelling)
  })
}

test "--layout shows the pages as they lie in the open book" with scenarios {
  plan = book(["insert Title", "chapter One", "page 40", "page 41", "blank"], multiple: 4)
  with_tool(() => {
    expect run_command("--layout", input: plan) == passed([
      "                 Left     |     Right",
      "                Title  1  |     (front cover)",
      "One, magazine page 41  3  |  2  One, magazine page 40",
      "         (back cover)     |  4  blank",
      "",
      "No faults in 4 pages.",
    ])
  })
}

test "--layout goes on to the last page, and names each page's own chapter" with scenarios {
  with_tool(() => {
    write_file("lighthouse.plan", lighthouse)
    expect run_command("--layout lighthouse.plan").stdout.lines()[..7] == [
      "                        Left     |     Right",
      "                  Title page  1  |     (front cover)",
      "The Keeper, magazine page 41  3  |  2  The Keeper, magazine page 40",
      "The Storm, magazine page 112  5  |  4  Character sketch",
      "The Storm, magazine page 114  7  |  6  The Storm, magazine page 113",
      "                       blank  9  |  8  The Storm, magazine page 115",
      "",
    ]
  })
}

test "a plan comes from a file or from standard input" with scenarios {
  with_tool(() => {
    expect run_command("book.plan") == passed(["No faults in 2 pages."])
    expect run_command("-", input: book(["blank"])) == passed(["No faults in 1 page."])
    expect run_command("--help").stdout.contains("usage")
  })
}

test "a plan that can't be read gets no verdict" with scenarios {
  with_tool(() => {
    expect run_command("other.plan") == refused("\"other.plan\": no such file or folder")
    expect check(book(["blank", "insert"])) == refused("line 7: expected `insert TITLE`")
    expect check(book(["insert Colophon", "blank Keep"], multiple: 2))
      == refused("line 7: expected `blank` or `blank keep`")

    shift_jis: [u8; 2] = [0x96, 0xda]
    write_file("old.plan", shift_jis)
    expect run_command("old.plan") == refused("the plan isn't UTF-8 text")
  })
}

test "a command line that can't be read gets no verdict" with scenarios {
  with_tool(() => {
    expect run_command("--lay-out book.plan")
      == refused("unknown option --lay-out. Did you mean --layout? (see --help)")
  })
}

const arguments_to_try: List<Text> = ["", "-", "--layout", "--repair", "--help", "-h"]

// Tries every command line of up to two arguments.
fn each_command_line() -> FakeEnv {
  both: List<Text> = [each(arguments_to_try), each(arguments_to_try)]
  FakeEnv { arguments: both.filter(argument => argument != ""), trusts_arguments: true }
}

test "whatever is being printed, losing it ends the tool with 3, and the message names it"
    with Env = each_command_line(),
      Log = FakeLog.new(),
      Stdout, Console = FakeStdout { lost: true },
      Fs, Disk, FileInfo, FileControl = FakeDisk.new(),
      Stdin = FakeStdin.new(book(["blank"], multiple: each(1, 2))) {
  given = Set.of(Env.arguments)
  if Env.arguments == ["-", "-"] or given == Set.of(["--layout", "--repair"]) {
    expect main() == 2
    return
  }

  lost = if given.has("--help") or given.has("-h") {
    "help"
  } else if given.has("--repair") {
    "repaired plan"
  } else {
    "report"
  }

  expect main() == 3
  expect Log.lines.size == 1 and Log.lines[0].starts_with("pageturn: the {lost} is incomplete: ")
}

// Gives its bytes one at a time, and then fails where the input would end.
shared type BrokenStdin { unread: List<u8> }

BrokenStdin is Stdin {
  fn read(edit self, _max_bytes: Int) -> Stdin.read {
    if @unread.is_empty() { :failed(:other) } else { :ok([@unread.remove(0)]) }
  }

  fn read_into(edit self, edit into: [u8]) -> Stdin.read_into {
    if @unread.is_empty() { return :failed(:other) }
    into[0] = @unread.remove(0)
    :ok(1)
  }

  fn open_file(self) -> Stdin.open_file { :stream }
  fn stat_file(self) -> Stdin.stat_file { :stream }
}

test "a read that fails partway gets no verdict, though the plan was sound so far"
    with Env = FakeEnv.new(),
      Log = FakeLog.new(),
      Stdout = FakeStdout {},
      Fs, Disk, FileInfo, FileControl = FakeDisk.new(),
      Stdin = BrokenStdin { unread: book(["blank"]).into_bytes() } {
  expect main() == 2
  expect Stdin.unread.is_empty()
  expect Log.lines == [`pageturn: "standard input": the system reported an error`]
}

test "a reader that goes away ends the tool with 141" with scenarios {
  arguments = each("book.plan", "--repair book.plan", "--help")
  with_tool(() => {
    process = start_command(arguments)
    process.close_output()
    expect process.wait_for_exit(1m) == 141
  })
}

test "the whole report matches a simple model" (steps: List<model.Step>, multiple: model.Multiple)
    with scenarios {
  gathered = model.gather(steps, multiple)
  with_tool(() => {
    outcome = check(gathered.plan())
    expect (Int(outcome.exit_code), outcome.stdout) == gathered.outcome()
    expect run_command("--layout", input: gathered.plan())
      == CommandResult { ..outcome, stdout: gathered.layout() + outcome.stdout }
  })
}

fn repair(plan: Str) -> CommandResult { run_command("--repair", input: plan) }

fn repaired(plan: Str, told: [Str], exit_code: Int = 0) -> CommandResult {
  CommandResult { exit_code, stdout: plan, stderr: told.join("\n") + "\n" }
}

test "--repair mends all four faults of the example, as README.md shows" with scenarios {
  plan = lighthouse.utf8_lossy()
  best = plan.replace("sketch\n", "sketch\nblank\n") + "blank\n".repeat(6)
  with_tool(() => {
    expect repair(plan) == repaired(best, [
      "Added 1 blank before The Storm, magazine page 112 (line 17).",
      "Added 6 blanks at the end.",
      "No faults in 16 pages.",
    ])
  })
}

test "--repair moves a blank to where it mends a spread and a surprise" with scenarios {
  one = "insert Title page\nchapter One\npage 40\npage 41\ninsert Sketch\n  box 40 40 20 20 Thanks!"
  two = "\n# second week\nchapter Two\npage 112\n  spread right Wave\npage 113\n"
    + "  spread left Wave\npage 114\n  surprise Father"
  with_tool(() => {
    write_file("book.plan", book([one, two, "blank"], multiple: 4))
    expect run_command("--repair book.plan") == repaired(book([one, "blank", two], multiple: 4), [
      "Added 1 blank before Two, magazine page 112 (line 15).",
      "Took out 1 blank at the end.",
      "No faults in 8 pages.",
    ])
  })
}

test "--repair takes a blank out of a spread, and adds one where a page was dropped"
    with scenarios {
  start = "chapter One\npage 11\npage 12\n  spread right Duel"
  middle = "page 13\n  spread left Duel\npage 14"
  end = "# an advertisement was here\npage 16\n  surprise Unmasked"
  with_tool(() => {
    expect repair(book([start, "blank", middle, end], multiple: 2))
      == repaired(book([start, middle, "blank", end], multiple: 2), [
        "Took out 1 blank before One, magazine page 13 (line 11).",
        "Added 1 blank before One, magazine page 16 (line 15).",
        "No faults in 6 pages.",
      ])
  })
}

test "--repair prints the plan and exits with 1 if faults remain" with scenarios {
  pages = "page 20\n  spread right Fall\n  box 6 30 10 10 Ah\n"
    + "page 21\n  spread left Fall\n  surprise Alive"
  with_tool(() => {
    expect repair(book(["chapter One", pages])) == repaired(
      book(["chapter One", "blank", pages]),
      ["Added 1 blank before One, magazine page 20 (line 7).", "2 faults in 3 pages."],
      exit_code: 1,
    )
  })
}

test "--repair leaves a kept blank, and takes out the plain ones" with scenarios {
  (start, end) = ("insert Title page\nblank keep", "chapter One\npage 8\n  surprise Ghost")
  with_tool(() => {
    expect repair(book([start, "blank", "insert Contents", "blank", "  blank", end], multiple: 4))
      == repaired(book([start, "insert Contents", end], multiple: 4), [
        "Took out 1 blank before Contents (line 9).",
        "Took out 2 blanks before One, magazine page 8 (line 13).",
        "No faults in 4 pages.",
      ])
  })
}

test "--repair takes needless blanks out of the story, though that takes more changes"
    with scenarios {
  start = "insert Title\nchapter A\npage 2"
  with_tool(() => {
    expect repair(book([start, "blank", "blank", "page 3"], multiple: 4))
      == repaired(book([start, "page 3", "blank"], multiple: 4), [
        "Took out 2 blanks before A, magazine page 3 (line 11).",
        "Added 1 blank at the end.",
        "No faults in 4 pages.",
      ])
  })
}

test "--repair leaves a blank in the story if it's kept, or saves a surprise" with scenarios {
  start = "chapter A\npage 1\npage 2\nsurprise Ghost\nblank"
  end = "page 3\nsurprise Alive\nblank keep\npage 4\nblank"
  with_tool(() => {
    expect repair(book([start, "blank", "blank", end], multiple: 8))
      == repaired(book([start, end, "blank"], multiple: 8), [
        "Took out 2 blanks before A, magazine page 3 (line 13).",
        "Added 1 blank at the end.",
        "No faults in 8 pages.",
      ])
  })
}

test "--repair keeps CR LF and a byte-order mark" with scenarios {
  mark = each("", "\u{feff}")
  start = "insert Title page\ninsert Contents"
  end = "chapter One\npage 30\npage 31\npage 34\n  box 96 30 16 30 Run!"
  given = mark + book([start, end], multiple: 8).replace("\n", "\r\n")
  best = mark + book([start, "blank", end, "blank", "blank"], multiple: 8).replace("\n", "\r\n")
  with_tool(() => {
    expect repair(given) == repaired(best, [
      "Added 1 blank before One, magazine page 30 (line 9).",
      "Added 2 blanks at the end.",
      "No faults in 8 pages.",
    ])
  })
}

test "--repair leaves a plan with no faults as it is, though it could be shorter" with scenarios {
  plan = book(["chapter One", "page 2", "page 3", "blank", "blank"], multiple: 2).trim_end()
  with_tool(() => {
    expect repair(plan) == repaired(plan, ["No faults in 4 pages."])
  })
}

test "--repair names a page as --layout does" with scenarios {
  (line, name) = each(("blank keep", "blank"), ("insert \u{1b}c\u{200e}", "\u{fffd}c"))
  plan = book(["blank", line, "insert A", "surprise Y"])
  with_tool(() => {
    expect run_command("--layout", input: plan).stdout.contains("  2  {name}\n")
    expect repair(plan) == repaired(plan.replace_first("blank\n", ""), [
      "Took out 1 blank before {name} (line 7).",
      "No faults in 2 pages.",
    ])
  })
}

test "--repair refuses --layout, a multiple above 128 and a plan that can't be read"
    with scenarios {
  with_tool(() => {
    expect run_command("--repair --layout book.plan")
      == refused("--repair prints a plan, so it can't be used with --layout (see --help)")
    expect repair(book(List.filled(each(1, 129), "insert Title page"), multiple: 129))
      == refused("--repair takes a `multiple` of at most 128, not 129")
    expect repair(book(["insert Title page"], multiple: 128)).exit_code == 0
    expect repair(book(["insert"])) == refused("line 6: expected `insert TITLE`")
  })
}

fn unmendable(name: Str, line: Int) -> CommandResult {
  refused(
    "line {line}: blanks can't mend the spread `{name}`. "
      + "--repair needs its right half and then its left, with only plain blanks between them"
  )
}

test "--repair refuses a spread whose name is mistyped, which a check still reports"
    with scenarios {
  pages = "page 2\nspread right Wave\npage 3\nspread left Wave # redrawn"
  plan = book(["blank", "chapter A", pages, "blank"], multiple: 2)
  with_tool(() => {
    expect repair(plan) == unmendable("Wave", line: 8)
    expect check(plan) == faulted([
      "Split spreads",
      `  "Wave": the left half is missing. The right is on page 2 (line 8).`,
      `  "Wave # redrawn": the right half is missing. The left is on page 3 (line 10).`,
      "",
      "2 faults in 4 pages.",
    ])
  })
}

test "--repair names the first spread that blanks can't mend, by its first half's page"
    with scenarios {
  start = "insert Title\nchapter A"
  duel =
    "page 2\nspread right Duel\n{each("insert Sketch", "blank keep")}\npage 3\nspread left Duel"
  fall = "page 4\nspread left Fall\npage 5\nspread right Fall"
  with_tool(() => {
    expect repair(book([start, duel, fall], multiple: 4)) == unmendable("Duel", line: 8)
    expect repair(book([start, fall, duel], multiple: 4)) == unmendable("Fall", line: 8)
    expect repair(book([start, right_half, "{left_half}\n{right_half}\u{200b}"], multiple: 4))
      == unmendable("Storm<U+200B>", line: 12)
  })
}

test "--repair puts the padding between an afterword and a colophon" with scenarios {
  start = "insert Title page\nchapter One\npage 40\npage 41\ninsert Afterword\n"
    + "  box 40 40 20 20 Thank you!"
  end = "\n# back matter\ninsert Colophon"
  with_tool(() => {
    expect repair(book([start, end], multiple: 8))
      == repaired(book([start, "blank", "blank", "blank", end], multiple: 8), [
        "Added 3 blanks before Colophon (line 14).",
        "No faults in 8 pages.",
      ])
  })
}

test "--repair moves the blanks after a closing insert, and tells of two changes" with scenarios {
  story = "page 10\n  surprise Ghost\npage 11"
  given = book(["chapter One", story, "insert Colophon"], multiple: 8) + "blank\n".repeat(5)
  best = book(["chapter One", "blank", story, "blank\n".repeat(4) + "insert Colophon"], multiple: 8)
  with_tool(() => {
    expect repair(given) == repaired(best, [
      "Added 1 blank before One, magazine page 10 (line 7).",
      "Added 4 blanks before Colophon (line 10).",
      "Took out 5 blanks at the end.",
      "No faults in 8 pages.",
    ])
  })
}

test "--repair leaves one blank after a closing insert that has to be on the left" with scenarios {
  story = "insert Title\nchapter A\npage 2\npage 3"
  (name, ending, padding) = each(
    ("Colophon", "box 8 30 20 10 Printed in Japan", 11),
    ("Map, east", "spread right Map\ninsert Map, west\nspread left Map", 10),
  )

  best = book([story, "blank\n".repeat(padding) + "insert {name}", ending, "blank"], multiple: 16)
  with_tool(() => {
    expect repair(book([story, "insert {name}", ending], multiple: 16)) == repaired(best, [
      "Added {padding} blanks before {name} (line 10).",
      "Added 1 blank at the end.",
      "No faults in 16 pages.",
    ])
  })
}

test "--repair leaves the blanks after a closing insert in a plan with no faults" with scenarios {
  plan = book(["chapter One", "page 11", "insert Colophon", "blank", "blank"], multiple: 4)
  with_tool(() => {
    expect repair(plan) == repaired(plan, ["No faults in 4 pages."])
  })
}

test "--repair pads the end if a kept blank follows the colophon" with scenarios {
  plan = book(["chapter One", "page 11", "page 12", "insert Colophon", "blank keep"], multiple: 8)
  with_tool(() => {
    expect repair(plan) == repaired(plan + "blank\n".repeat(4), [
      "Added 4 blanks at the end.",
      "No faults in 8 pages.",
    ])
  })
}

test "--repair pads the end if a magazine page follows the last insert" with scenarios {
  one = "insert Title page\nchapter One\npage 20\npage 21\ninsert Sketch"
  plan = book([one, "chapter Two", "page 31", "blank"], multiple: 4)
  with_tool(() => {
    expect repair(plan)
      == repaired(plan + "blank\nblank\n", ["Added 2 blanks at the end.", "No faults in 8 pages."])
  })
}

test "--repair puts a closing insert last, though it can mend no fault" with scenarios {
  story = "chapter One\npage 11\n  box 40 0 20 20 Too high\npage 12"
  with_tool(() => {
    expect repair(book([story, "insert Colophon", "blank"], multiple: 4)) == repaired(
      book([story, "blank", "insert Colophon"], multiple: 4),
      [
        "Added 1 blank before Colophon (line 10).",
        "Took out 1 blank at the end.",
        "1 fault in 4 pages.",
      ],
      exit_code: 1,
    )
  })
}

test "--repair leaves a blank before the afterword, and moves one that has no line ending"
    with scenarios {
  start = "insert Title page\nchapter One\npage 20\n  spread right Duel\npage 21\n"
    + "  spread left Duel\nblank\ninsert Afterword"
  given = book([start, "insert Colophon"], multiple: 4).replace("\n", "\r\n") + "blank"
  best = book([start, "blank", "blank", "insert Colophon"], multiple: 4).replace("\n", "\r\n")
  with_tool(() => {
    expect repair(given) == repaired(best, [
      "Added 2 blanks before Colophon (line 14).",
      "Took out 1 blank at the end.",
      "No faults in 8 pages.",
    ])
  })
}

test "--repair refuses just the books with a spread that blanks can't mend, and names the first" (
  steps: List<model.Step>,
  multiple: model.Multiple,
) with scenarios {
  gathered = model.gather(steps + [:insert_blank], multiple)
  with_tool(() => {
    if gathered.first_unmendable_half() is some((name, line)) {
      expect repair(gathered.plan()) == unmendable(name.name, line)
    } else {
      expect repair(gathered.plan()).exit_code <= 1
    }
  })
}

// The model tries every repair, so its books have to be short.
type FewSteps = List<model.Step> where it.size <= 6

test "a repair matches the best that a simple model finds" (
  steps: FewSteps,
  multiple: model.Multiple,
) with scenarios {
  gathered = model.gather_mendable(steps, multiple)
  with_tool(() => {
    outcome = repair(gathered.plan())
    expect (outcome.exit_code, outcome.stdout, outcome.stderr) == gathered.repair()
  })
}

type Opening = List<model.Step> where it.size <= 3
type FewBlanks = Int where 0 <= it <= 3

// Few generated books end with an insert that has to be on one side, so these are made to.
test "a repair of a plan with a closing insert matches the model" (
  opening: Opening,
  marks: model.Marks,
  blanks: FewBlanks,
  multiple: model.Multiple,
) with scenarios {
  endings: List<List<model.Step>> = [
    [:insert(marks)],
    [:take_half(:duel, true), :insert_half(:duel, false)],
    [:insert_half(:duel, true), :insert_half(:duel, false)],
  ]

  with_tool(() => {
    for ending in endings {
      steps = opening + ending + List.filled(blanks, model.Step.insert_blank)
      gathered = model.gather_mendable(steps, multiple)
      outcome = repair(gathered.plan())
      expect (outcome.exit_code, outcome.stdout, outcome.stderr) == gathered.repair()
    }
  })
}

fn without_plain_blanks(plan: Str) -> List<Str> { plan.lines().filter(line => line != "blank") }

test "a repair changes only blanks, agrees with the checker and is final" (
  steps: List<model.Step>,
  multiple: model.Multiple,
) with scenarios {
  plan = model.gather_mendable(steps + [:insert_blank], multiple).plan()
  with_tool(() => {
    outcome = repair(plan)
    expect without_plain_blanks(outcome.stdout) == without_plain_blanks(plan)

    checked = check(outcome.stdout)
    closing_line = checked.stdout.lines().last() else panic("the repaired plan is accepted")
    expect outcome.stderr.lines().last() == closing_line and outcome.exit_code == checked.exit_code
    expect not checked.stdout.contains("Page count")
    expect repair(outcome.stdout) == repaired(outcome.stdout, [closing_line], outcome.exit_code)
  })
}
