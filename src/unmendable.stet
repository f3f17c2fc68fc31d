// Finds the spreads that no choice of blanks can make whole, for which a repair is refused.
import ./gaps { Gap, lists_gaps }
import ./plan { Page }

// These are the right and left halves of one spread, with only plain blanks between them.
spec fn are_neighboring_halves(pages: [Page], right: Int, left: Int) -> Bool {
  0 <= right < left < pages.size
    and (every between in right + 1..left { pages[between].source is :blank })
    and pages[right].half is some(first)
    and pages[left].half is some(second)
    and (first.side, second.side) == (:right, :left)
    and first.spread == second.spread
}

// This page has half of a spread, and no choice of blanks brings it to face the other half.
spec fn is_unmendable(pages: [Page], index: Int) -> Bool {
  0 <= index < pages.size and pages[index].half is not none and every other in 0..pages.size {
    not are_neighboring_halves(pages, index, other)
      and not are_neighboring_halves(pages, other, index)
  }
}

pub spec fn has_unmendable_spread(pages: [Page]) -> Bool {
  any index in 0..pages.size { is_unmendable(pages, index) }
}

// Returns the index of the first page whose half of a spread can't be made to face the other half.
pub fn first_unmendable_half(pages: [Page], gaps: [Gap]) -> Size? {
  proved require lists_gaps(gaps, pages)
  claim (result is not none) == has_unmendable_spread(pages)
  claim if result is some(index) {
    is_unmendable(pages, index) and every earlier in 0..index { not is_unmendable(pages, earlier) }
  }

  for at in 0..gaps.size - 1 {
    invariant every earlier in 0..gaps[at].start { not is_unmendable(pages, earlier) }

    index = gaps[at].end
    is_paired = gaps[at].is_inside_spread or gaps[at + 1].is_inside_spread
    if pages[index].half is not none and not is_paired { return index }
  }

  none
}
