// Finds the two-page pictures that a reader wouldn't see whole.
import ./binding { PageNumber, facing_page, side_of, turns_to_reach }
import ./plan { Page }

// The page numbers of a faulty spread's halves. A half that's not in the plan is none.
pub data SplitSpread { name: Text, right: PageNumber? = none, left: PageNumber? = none }

// These pages hold the two halves of one picture. They're in view at once, and the reader comes to
// the right half first.
pub spec fn show_one_spread(pages: [Page], right: Int, left: Int) -> Bool {
  1 <= right < left <= pages.size
    and turns_to_reach(right) == turns_to_reach(left)
    and pages[right - 1].half is some(first)
    and pages[left - 1].half is some(second)
    and first.spread == second.spread
    and first.side == :right
    and second.side == :left
}

pub spec fn is_split(pages: [Page], number: Int) -> Bool {
  1 <= number <= pages.size
    and pages[number - 1].half is not none
    and not show_one_spread(pages, number, number + 1)
    and not show_one_spread(pages, number - 1, number)
}

fn is_stray(pages: [Page], number: Int) -> Bool {
  require 1 <= number <= pages.size
  claim result == is_split(pages, number)

  half = pages[number - 1].half else return false
  facing = facing_page(number, pages.size) else return true
  other = pages[facing - 1].half else return true
  half.side != side_of(number) or other.side != side_of(facing) or half.spread != other.spread
}

// Returns the numbers of the pages whose half of a spread doesn't meet its other half.
fn stray_halves(pages: [Page]) -> List<Int> {
  claim every number: Int { result.has(number) == is_split(pages, number) }

  var strays = List<Int>()
  for index in 0..pages.size {
    invariant every number: Int {
      strays.has(number) == (number <= index and is_split(pages, number))
    }

    if is_stray(pages, index + 1) { strays.push(index + 1) }
  }

  strays
}

// The reader refuses a half that's given twice, so a name has at most one page for each side.
pub fn split_spreads(pages: [Page]) -> List<SplitSpread> {
  claim result.is_empty() == every number in 1..=pages.size { not is_split(pages, number) }

  var by_name = Map<Text, SplitSpread>()
  for number in stray_halves(pages) {
    half = pages[number - 1].half else panic("a stray page holds half of a spread")
    edit spread = by_name.get_or_insert(half.spread, SplitSpread { name: half.spread })
    match half.side {
      :right => spread.right = number
      :left => spread.left = number
    }
  }

  by_name.values()
}
