// The command line, and input or output that fails. end_to_end/ has the tests of what a check,
// --layout and --repair print.
import system { FakeDisk, FakeEnv, FakeLog, FakeStdin, FakeStdout }
import server/scenarios { run_command, start_command, write_file }
import ./end_to_end/tool { check, passed, refused }
import ./samples { book }

// Runs the scene on a simulated machine, which has the real main and a sound plan in book.plan.
pub fn with_tool(scene: fn()) {
  plan = book(["blank", "blank"], multiple: 2)
  scenarios.run(main, autostart: false, files: [("book.plan", plan)], scene)
}

test "a plan comes from a file or from standard input" with scenarios {
  with_tool(() => {
    expect run_command("book.plan") == passed(["No faults in 2 pages."])
    expect run_command("-", input: book(["blank"])) == passed(["No faults in 1 page."])
    expect run_command("--help").stdout.contains("usage")
  })
}

test "a plan that can't be read gets no verdict" with scenarios {
  with_tool(() => {
    expect run_command("other.plan") == refused("\"other.plan\": no such file or folder")
    expect check(book(["blank", "insert"])) == refused("line 7: expected `insert TITLE`")
    expect check(book(["insert Colophon", "blank Keep"], multiple: 2))
      == refused("line 7: expected `blank` or `blank keep`")
    expect check(book(["insert Title", "blank keep", "spread right Map"], multiple: 2))
      == refused("line 8: `spread` has to follow the `page` or `insert` that it's on")

    shift_jis: [u8; 2] = [0x96, 0xda]
    write_file("old.plan", shift_jis)
    expect run_command("old.plan") == refused("the plan isn't UTF-8 text")
  })
}

test "a command line that can't be read gets no verdict" with scenarios {
  with_tool(() => {
    expect run_command("--lay-out book.plan")
      == refused("unknown option --lay-out. Did you mean --layout? (see --help)")
  })
}

const arguments_to_try: List<Text> = ["", "-", "--layout", "--repair", "--help", "-h"]

// Tries every command line of up to two arguments.
fn each_command_line() -> FakeEnv {
  both: List<Text> = [each(arguments_to_try), each(arguments_to_try)]
  FakeEnv { arguments: both.filter(argument => argument != ""), trusts_arguments: true }
}

test "whatever is being printed, losing it ends the tool with 3, and the message names it"
    with Env = each_command_line(),
      Log = FakeLog.new(),
      Stdout, Console = FakeStdout { lost: true },
      Fs, Disk, FileInfo, FileControl = FakeDisk.new(),
      Stdin = FakeStdin.new(book(["blank"], multiple: each(1, 2))) {
  given = Set.of(Env.arguments)
  if Env.arguments == ["-", "-"] or given == Set.of(["--layout", "--repair"]) {
    expect main() == 2
    return
  }

  lost = if given.has("--help") or given.has("-h") {
    "help"
  } else if given.has("--repair") {
    "repaired plan"
  } else {
    "report"
  }

  expect main() == 3
  expect Log.lines.size == 1 and Log.lines[0].starts_with("pageturn: the {lost} is incomplete: ")
}

// Gives its bytes one at a time, and then fails where the input would end.
shared type BrokenStdin { unread: List<u8> }

BrokenStdin is Stdin {
  fn read(edit self, _max_bytes: Int) -> Stdin.read {
    if @unread.is_empty() { :failed(:other) } else { :ok([@unread.remove(0)]) }
  }

  fn read_into(edit self, edit into: [u8]) -> Stdin.read_into {
    if @unread.is_empty() { return :failed(:other) }
    into[0] = @unread.remove(0)
    :ok(1)
  }

  fn open_file(self) -> Stdin.open_file { :stream }
  fn stat_file(self) -> Stdin.stat_file { :stream }
}

test "a read that fails partway gets no verdict, though the plan was sound so far"
    with Env = FakeEnv.new(),
      Log = FakeLog.new(),
      Stdout = FakeStdout {},
      Fs, Disk, FileInfo, FileControl = FakeDisk.new(),
      Stdin = BrokenStdin { unread: book(["blank"]).into_bytes() } {
  expect main() == 2
  expect Stdin.unread.is_empty()
  expect Log.lines == [`pageturn: "standard input": the system reported an error`]
}

test "a reader that goes away ends the tool with 141" with scenarios {
  arguments = each("book.plan", "--repair book.plan", "--help")
  with_tool(() => {
    process = start_command(arguments)
    process.close_output()
    expect process.wait_for_exit(1m) == 141
  })
}
