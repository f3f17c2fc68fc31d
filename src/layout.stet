// Draws the book's facing pages, with a row for each opening and the spine down the middle.
import unicode
import ./binding { is_first_after_turn, turns_to_reach }
import ./plan { Page }

// Returns a page's number and description. The covers stand just outside the range of pages.
fn cells(pages: [Page], number: Size) -> (Text, Text) {
  if number == 0 { return ("", "(front cover)") }
  if number > pages.size { return ("", "(back cover)") }
  ("{number}", pages[number - 1].source.describe())
}

// Returns the heading, and then a row for each opening.
fn openings(pages: [Page]) -> List<List<Text>> {
  claim result.size == turns_to_reach(pages.size) + 2
  claim every row in result { row.size == 5 }

  // Every page is in the row of the turn that shows it, on its own side of the spine.
  claim every index, page in pages {
    row = result[turns_to_reach(index + 1) + 1]
    if is_first_after_turn(index + 1) {
      row[3] == "{index + 1}" and row[4] == page.source.describe()
    } else {
      row[1] == "{index + 1}" and row[0] == page.source.describe()
    }
  }

  var rows: List<List<Text>> = [["Left", "", "|", "", "Right"]]
  for right in 0..=pages.size by 2 {
    (left_number, left_page) = cells(pages, right + 1)
    (right_number, right_page) = cells(pages, right)
    rows.push([left_page, left_number, "|", right_number, right_page])
  }

  rows
}

// `format_table` keeps control characters out of the cells, as safe_text.stet describes.
pub fn draw(pages: [Page]) -> Text { unicode.format_table(openings(pages), [:right, :right]) }
