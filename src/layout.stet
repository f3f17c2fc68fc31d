// Draws the book's facing pages, with a row for each opening and the spine down the middle.
import unicode
import ./plan { Page }

// Returns a page's number and description. The covers stand just outside the range of pages.
fn cells(pages: [Page], number: Size) -> (Text, Text) {
  if number == 0 { return ("", "(front cover)") }
  if number > pages.size { return ("", "(back cover)") }
  ("{number}", pages[number - 1].source.describe())
}

pub fn draw(pages: [Page]) -> Text {
  var rows: List<List<Text>> = [["Left", "", "|", "", "Right"]]
  for right in 0..=pages.size by 2 {
    (left_number, left_page) = cells(pages, right + 1)
    (right_number, right_page) = cells(pages, right)
    rows.push([left_page, left_number, "|", right_number, right_page])
  }

  unicode.format_table(rows, [:right, :right])
}
