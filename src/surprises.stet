// Finds the surprises that a reader would see too early.
import ./binding { PageNumber, is_first_after_turn, side_of, turns_to_reach }
import ./plan { Page }

pub spec fn is_spoiled(pages: [Page], number: Int) -> Bool {
  1 <= number <= pages.size
    and pages[number - 1].surprise is not none
    and not is_first_after_turn(number)
}

// Returns the numbers of the pages whose surprise isn't hidden behind a turn.
pub fn spoiled_surprises(pages: [Page]) -> List<PageNumber> {
  claim every number: PageNumber { result.has(number) == is_spoiled(pages, number) }

  // A surprise that passes is out of sight from every page that leads up to it.
  claim every index, page in pages {
    if page.surprise is not none and not result.has(index + 1) {
      every earlier in 1..=index { turns_to_reach(earlier) < turns_to_reach(index + 1) }
    }
  }

  var spoiled = List<PageNumber>()
  for index, page in pages {
    if page.surprise is not none and side_of(index + 1) == :left { spoiled.push(index + 1) }
  }

  spoiled
}
