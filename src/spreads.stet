// Finds the two-page pictures that a reader wouldn't see whole.
import ./binding { PageNumber, Side, facing_page, side_of, turns_to_reach }
import ./plan { Page, has_each_half_once }

// The page numbers of a faulty spread's halves. A half that's not in the plan is none.
pub data SplitSpread { name: Text, right: PageNumber? = none, left: PageNumber? = none }

// These pages hold the two halves of one picture. They're in view at once, and the reader comes to
// the right half first.
pub spec fn show_one_spread(pages: [Page], right: Int, left: Int) -> Bool {
  1 <= right < left <= pages.size
    and turns_to_reach(right) == turns_to_reach(left)
    and pages[right - 1].half is some(first)
    and pages[left - 1].half is some(second)
    and first.spread == second.spread
    and first.side == :right
    and second.side == :left
}

pub spec fn is_split(pages: [Page], number: Int) -> Bool {
  1 <= number <= pages.size
    and pages[number - 1].half is not none
    and not show_one_spread(pages, number, number + 1)
    and not show_one_spread(pages, number - 1, number)
}

fn is_split_half(pages: [Page], number: Int) -> Bool {
  require 1 <= number <= pages.size
  claim result == is_split(pages, number)

  half = pages[number - 1].half else return false
  facing = facing_page(number, pages.size) else return true
  other = pages[facing - 1].half else return true
  half.side != side_of(number) or other.side != side_of(facing) or half.spread != other.spread
}

// Returns the numbers of the pages whose half of a spread doesn't meet its other half.
fn split_halves(pages: [Page]) -> List<Int> {
  claim every number: Int { result.has(number) == is_split(pages, number) }

  var numbers = List<Int>()
  for index in 0..pages.size {
    invariant every number: Int {
      numbers.has(number) == (number <= index and is_split(pages, number))
    }

    if is_split_half(pages, index + 1) { numbers.push(index + 1) }
  }

  numbers
}

spec fn holds_half(pages: [Page], number: Int, name: Str, side: Side) -> Bool {
  1 <= number <= pages.size
    and pages[number - 1].half is some(half)
    and half.spread == name
    and half.side == side
}

// `given` is the page that holds this half, which is split, or none if the book has no such page.
spec fn locates_half(pages: [Page], name: Str, side: Side, given: PageNumber?) -> Bool {
  if given is some(number) {
    holds_half(pages, number, name, side) and is_split(pages, number)
  } else {
    every number in 1..=pages.size { not holds_half(pages, number, name, side) }
  }
}

// Each split spread is listed once, with the pages of its halves, and nothing else is.
pub spec fn lists_split_spreads(listed: [SplitSpread], pages: [Page]) -> Bool {
  (every index, page in pages {
    if page.half is some(half) and is_split(pages, index + 1) {
      any spread in listed { spread.name == half.spread }
    }
  })
    and (every spread in listed {
      (spread.right is not none or spread.left is not none)
        and locates_half(pages, spread.name, :right, spread.right)
        and locates_half(pages, spread.name, :left, spread.left)
    })
    and every at, spread in listed {
      every earlier in 0..at { listed[earlier].name != spread.name }
    }
}

pub fn split_spreads(pages: [Page]) -> List<SplitSpread> {
  proved require has_each_half_once(pages)
  claim lists_split_spreads(result, pages)
  claim result.is_empty() == every number in 1..=pages.size { not is_split(pages, number) }

  // Nobody is sent to mend a spread that a reader sees whole.
  claim every spread in result {
    every number in 1..pages.size {
      not (holds_half(pages, number, spread.name, :right)
        and show_one_spread(pages, number, number + 1))
    }
  }

  var by_name = Map<Text, SplitSpread>()
  numbers = split_halves(pages)
  for at, number in numbers {
    invariant every name, spread in by_name {
      spread.name == name
        and (spread.right is not none or spread.left is not none)
        and (if spread.right is some(right) {
          holds_half(pages, right, name, :right) and is_split(pages, right)
        })
        and (if spread.left is some(left) {
          holds_half(pages, left, name, :left) and is_split(pages, left)
        })
    }

    invariant every done in 0..at {
      pages[numbers[done] - 1].half is some(half)
        and by_name.get(half.spread) is some(spread)
        and (if half.side == :right { spread.right } else { spread.left }) is not none
    }

    half = pages[number - 1].half else panic("a split half is on its page")
    edit spread = by_name.get_or_insert(half.spread, SplitSpread { name: half.spread })
    match half.side {
      :right => spread.right = number
      :left => spread.left = number
    }
  }

  by_name.values()
}
