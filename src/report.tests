import sim
import ./findings { examine }
import ./reader { read_plan }
import ./samples { book }

// Each capital letter is a place where a plan can have any text. Every kind of finding is here.
const opening = book(
  ["# A", "insert B", "surprise C", "chapter D", "page 1", "spread left E", "box 0 0 9 9 F"],
  multiple: 16,
)

fn bytes_to_report_on(text: Str) -> Int {
  sim.bytes_allocated(() => {
    plan = read_plan(text)
    _ = describe(plan, examine(plan))
  })
}

test "a long text costs memory a few times over, and not once for each later line" {
  long_text = "x".repeat(10_000)
  later_lines = each("page 1\n", "blank\n", "blank\npage 1\nblank\npage 2\n", "box 0 0 9 9 hi\n")
  short = opening + later_lines.repeat(300)
  long = short.replace(each("A", "B", "C", "D", "E", "F"), long_text)
  expect bytes_to_report_on(long) - bytes_to_report_on(short) < 100 * long_text.size
}
