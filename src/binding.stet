// Where pages fall in a book that's bound on the right. Pages are numbered from 1, which lies alone
// on the left when the cover is opened. Each turn then shows two more, and the right one is read
// first:
//
//   1 | cover     3 | 2     5 | 4     cover | 6

pub type Side = right | left
pub type PageNumber = Size where it >= 1

// The claims describe the book by what its reader does: this is how many leaves have been turned
// when a page is in view. A leaf carries two pages, and turning it shows the second.
pub spec fn turns_to_reach(page: Int) -> Int { page / 2 }

// Turned leaves pile up on the right, so the page that a turn uncovers first is on that side.
pub spec fn is_first_after_turn(page: Int) -> Bool {
  page > 1 and turns_to_reach(page) > turns_to_reach(page - 1)
}

// Magazines are bound on the right too, so this also gives the side of a magazine's page.
pub fn side_of(page: Int) -> Side {
  claim if page >= 1 { (result == :right) == is_first_after_turn(page) }

  if page % 2 == 0 { :right } else { :left }
}

expect [1, 2, 3, 4].map(page => side_of(page)) == [:left, :right, :left, :right]

// Returns none for a page that faces a cover.
pub fn facing_page(page: Int, page_count: Size) -> Int? {
  require 1 <= page <= page_count
  claim every other in 1..=page_count {
    (result == other) == (other != page and turns_to_reach(other) == turns_to_reach(page))
  }

  claim if result is some(other) { 1 <= other <= page_count }

  other = if side_of(page) == :right { page + 1 } else { page - 1 }
  if 1 <= other <= page_count { other } else { none }
}

expect [1, 2, 3, 4].map(page => facing_page(page, 4)) == [none, 3, 2, none]
