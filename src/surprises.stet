// Finds the surprises that a reader would see too early.
import ./binding { PageNumber, is_first_after_turn, side_of, turns_to_reach }
import ./plan { Page }

pub spec fn is_spoiled(pages: [Page], number: Int) -> Bool {
  1 <= number <= pages.size
    and pages[number - 1].surprise is not none
    and not is_first_after_turn(number)
}

// Each spoiled surprise is listed once, in reading order, and nothing else is.
pub spec fn lists_spoiled_surprises(listed: [PageNumber], pages: [Page]) -> Bool {
  (every number: PageNumber { listed.has(number) == is_spoiled(pages, number) })
    and every at in 1..listed.size { listed[at - 1] < listed[at] }
}

// Returns the numbers of the pages whose surprise isn't hidden behind a turn.
pub fn spoiled_surprises(pages: [Page]) -> List<PageNumber> {
  claim lists_spoiled_surprises(result, pages)

  // A surprise that passes is out of sight from every page that leads up to it.
  claim every index, page in pages {
    if page.surprise is not none and not result.has(index + 1) {
      every earlier in 1..=index { turns_to_reach(earlier) < turns_to_reach(index + 1) }
    }
  }

  var spoiled = List<PageNumber>()
  for index, page in pages {
    if page.surprise is not none and side_of(index + 1) == :left { spoiled.push(index + 1) }
  }

  spoiled
}
