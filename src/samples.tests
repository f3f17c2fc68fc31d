// The plans that tests share. They all have one paper, whose trimmed page runs from 3 to 115 across
// the artwork and from 3 to 177 down it. Across, 12 to 112 can be read on a right-hand page and 6
// to 106 on a left-hand one. Down, 6 to 174 can.
import ./plan { Plan }
import ./reader { read_plan }

// Returns the printer's figures, which take five lines.
pub fn figures(multiple: Int = 1) -> Text {
  "size 112 174\nbleed 3\nsafety 3\ngutter 9\nmultiple {multiple}\n"
}

// Returns the text of a plan. The figures come first, so `lines` start at line 6.
pub fn book(lines: [Str], multiple: Int = 1) -> Text { "{figures(multiple)}{lines.join("\n")}\n" }

// Reads a book that opens a chapter, and then has these lines, with commas between them.
pub fn read_book(lines: Str, multiple: Int = 1) -> Plan {
  read_plan(book(["chapter One", lines.replace(",", "\n")], multiple))
}

// The two pages of a spread, which take two lines each.
pub const right_half = "insert R\nspread right Storm"
pub const left_half = "insert L\nspread left Storm"

const lighthouse_file: [u8] = embed "../examples/lighthouse.plan"

// The example that README.md shows.
pub fn lighthouse() -> Text { lighthouse_file.utf8_lossy() }
