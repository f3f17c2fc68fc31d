// Makes a repair's changes in the text of a plan, and leaves every other byte as it is.
import ./gaps { Gap }
import ./plan { Page }
import ./reader { is_page_or_mark }
import ./repair { Change }

const byte_order_mark = "\u{feff}"

// A line of the given plan, with its ending, and what the repair does there.
data Line { text: Str, is_taken_out: Bool = false, blanks_above: Size = 0, blanks_below: Size = 0 }

fn line_of(lines: [Line], page: Page) -> Size {
  if not (1 <= page.line <= lines.size) { panic("a page is on a line of its plan") }
  page.line - 1
}

fn add_blanks(edit lines: [Line], pages: [Page], gap: Gap, count: Size) {
  next = if pages.get(gap.end) is some(page) { line_of(lines, page) } else { lines.size }
  if lines[..next].find_last_where(line => is_page_or_mark(line.text)) is some(above) {
    lines[above].blanks_below = count
  } else {
    edit first_page = lines.get(next) else panic("a plan has a page")
    first_page.blanks_above = count
  }
}

// `pages` are those that were read from `text`.
pub fn rewrite(text: Str, pages: [Page], changes: [Change]) -> Text {
  var lines =
    text.trim_prefix(byte_order_mark).split_inclusive('\n').map(line => Line { text: line })
  for Change { gap, blanks } in changes {
    given = pages.slice(gap.start, gap.end) else panic("a gap is within its plan")
    if blanks > given.size {
      add_blanks(edit lines, pages, gap, blanks - given.size)
    } else {
      for page in given[blanks..] { lines[line_of(lines, page)].is_taken_out = true }
    }
  }

  ending = if text.cut('\n').0.ends_with("\r") { "\r\n" } else { "\n" }
  blank = "blank{ending}"
  var output: Text = if text.starts_with(byte_order_mark) { byte_order_mark } else { "" }
  for line in lines {
    output.add(blank.repeat(line.blanks_above))
    if not line.is_taken_out { output.add(line.text) }
    if line.blanks_below > 0 and not line.text.ends_with("\n") { output.add(ending) }
    output.add(blank.repeat(line.blanks_below))
  }

  output
}
