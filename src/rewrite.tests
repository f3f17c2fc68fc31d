import ./gaps { find_gaps }
import ./reader { read_plan }
import ./samples

const figures = samples.figures()

// Returns the plan with this many blanks in each gap.
fn with_blanks(text: Str, blanks: [Size]) -> Text {
  pages = read_plan(text).pages
  var changes = List<Change>()
  for at, gap in find_gaps(pages) {
    if blanks[at] != gap.given_blanks() { changes.push(Change { gap, blanks: blanks[at] }) }
  }

  rewrite(text, pages, changes)
}

test "a gap that shrinks loses its last blanks' lines, and no others" {
  expect with_blanks("{figures} blank\n# A\n\tblank \n\nblank\nblank keep\n", [1, 0])
    == "{figures} blank\n# A\n\nblank keep\n"
}

test "a blank is added directly below the last page or mark" {
  last = each("", "spread left X\n", " surprise Y\n", "\u{3000}box 1 2 3 4 Hi\n", "blank\n")
  (above, below) = ("insert A\n# B\n{last}", "\n#box\n{figures}chapter One\npage 1\n")
  added = with_blanks(above + below, [0, 2 + last.count("blank"), 0])
  expect added
    == if last.is_empty() {
      "insert A\nblank\nblank\n# B\n{below}"
    } else {
      "{above}blank\nblank\n{below}"
    }
}

test "with no page above it, a blank goes directly above the first page" {
  expect with_blanks("{figures}chapter One\n# A\n  page 2\n", [1, 0])
    == "{figures}chapter One\n# A\nblank\n  page 2\n"
}

test "added lines end as the first line does, even if that's taken out" {
  expect with_blanks("blank\r\n{figures}insert A\n", [0, 1]) == "{figures}insert A\nblank\r\n"
  expect with_blanks("\n{figures}insert A\r\n", [0, 1]) == "\n{figures}insert A\r\nblank\n"
}

test "a last line gets an ending only if a blank is added below it" {
  expect with_blanks("\r\n{figures}insert A", [0, 1]) == "\r\n{figures}insert A\r\nblank\r\n"
  expect with_blanks("{figures}insert A", [1, 0]) == "{figures}blank\ninsert A"
  expect with_blanks("{figures}insert A\n# B", [0, 1]) == "{figures}insert A\nblank\n# B"
  expect with_blanks("{figures}insert A\nblank", [0, 0]) == "{figures}insert A\n"
}

test "a byte-order mark stays first" {
  expect with_blanks("\u{feff}insert A\n{figures}", [1, 0]) == "\u{feff}blank\ninsert A\n{figures}"
  expect with_blanks("\u{feff}insert A\n{figures}", [0, 1]) == "\u{feff}insert A\nblank\n{figures}"
  expect with_blanks("\u{feff}blank\ninsert A\n{figures}", [0, 0]) == "\u{feff}insert A\n{figures}"
}
