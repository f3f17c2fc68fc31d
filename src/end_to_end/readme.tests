import server/scenarios { run_command }
import /src/main { with_tool }
import /src/samples { lighthouse }
import ./tool { repair }

const readme: [u8] = embed "../../README.md"

test "README.md shows the whole example, and just what the tool prints for it" with scenarios {
  with_tool(() => {
    report = run_command("--layout", input: lighthouse())
    mended = repair(lighthouse())
    for shown in [lighthouse(), report.stdout, mended.stdout, mended.stderr] {
      expect readme.contains("```text\n{shown}```\n")
    }
  })
}
