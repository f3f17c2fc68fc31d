// Finds the places where a repair may add or take out blanks. Every page but a plain blank is
// fixed, and a gap lies between neighboring fixed pages, before the first and after the last.
import ./plan { Page }

// The gap holds the plain blanks `pages[start..end]`. The next fixed page, if any, is `pages[end]`.
pub data Gap {
  start: Size,
  end: Size,
  story_runs_on: Bool = false,
  is_inside_spread: Bool = false,  // after a spread's right half, and before its left
  is_inside_chapter: Bool = false,
  follows_closing_insert: Bool = false,  // the last gap, if the last fixed page is an insert
} where start <= end

pub fn Gap.given_blanks(self) -> Size { @end - @start }

// These two give the flags of the gap between one fixed page and the next.
fn story_runs_on(page: Page, next: Page) -> Bool {
  page.source is :magazine(first)
    and next.source is :magazine(second)
    and first.chapter.line == second.chapter.line
    and first.number == second.number - 1
}

fn is_inside_spread(page: Page, next: Page) -> Bool {
  page.half is some(first)
    and next.half is some(second)
    and first.spread == second.spread
    and first.side == :right
    and second.side == :left
}

spec fn chapter_at(pages: [Page], index: Int) -> Int? {
  if pages.get(index)?.source is some(:magazine(original)) { original.chapter.line } else { none }
}

spec fn number_at(pages: [Page], index: Int) -> Int? {
  if pages.get(index)?.source is some(:magazine(original)) { original.number } else { none }
}

// Each of a Gap's flags is specified by the function with its name and `_spec`. They share no code
// with the functions above, and `find_gaps` is proved to agree with them.
spec fn story_runs_on_spec(pages: [Page], gap: Gap) -> Bool {
  chapter_at(pages, gap.start - 1) == chapter_at(pages, gap.end)
    and number_at(pages, gap.start - 1) is some(first)
    and number_at(pages, gap.end) is some(second)
    and second == first + 1
}

spec fn is_inside_spread_spec(pages: [Page], gap: Gap) -> Bool {
  pages.get(gap.start - 1)?.half is some(first)
    and pages.get(gap.end)?.half is some(second)
    and (first.side, second.side) == (:right, :left)
    and first.spread == second.spread
}

spec fn is_inside_chapter_spec(pages: [Page], gap: Gap) -> Bool {
  any earlier in 0..gap.start {
    any later in gap.end..pages.size {
      chapter_at(pages, earlier) is not none
        and chapter_at(pages, earlier) == chapter_at(pages, later)
    }
  }
}

spec fn follows_closing_insert_spec(pages: [Page], gap: Gap) -> Bool {
  gap.end == pages.size and pages.get(gap.start - 1)?.source is some(:insert(_))
}

spec fn is_gap(pages: [Page], gap: Gap) -> Bool {
  gap.end <= pages.size
    and (every index in gap.start..gap.end { pages[index].source is :blank })
    and (gap.end == pages.size or pages[gap.end].source is not :blank)
    and gap.story_runs_on == story_runs_on_spec(pages, gap)
    and gap.is_inside_spread == is_inside_spread_spec(pages, gap)
    and gap.is_inside_chapter == is_inside_chapter_spec(pages, gap)
    and gap.follows_closing_insert == follows_closing_insert_spec(pages, gap)
}

// The gaps and the fixed pages between them make up the whole book.
pub spec fn lists_gaps(gaps: [Gap], pages: [Page]) -> Bool {
  gaps.size > 0
    and gaps[0].start == 0
    and gaps[gaps.size - 1].end == pages.size
    and (every at in 1..gaps.size { gaps[at].start == gaps[at - 1].end + 1 })
    and every gap in gaps { is_gap(pages, gap) }
}

// Returns the index of the last magazine page under each `chapter` line.
fn chapter_ends(pages: [Page]) -> Map<Int, Size> {
  claim every line, end in result { chapter_at(pages, end) == line }
  claim every index in 0..pages.size {
    if chapter_at(pages, index) is some(line) { result.get(line) is some(end) and index <= end }
  }

  var ends = Map<Int, Size>()
  for index, page in pages {
    if page.source is :magazine(original) { ends[original.chapter.line] = index }
  }

  ends
}

// Returns the gaps in book order. There's one more than there are fixed pages.
pub fn find_gaps(pages: [Page]) -> List<Gap> {
  claim lists_gaps(result, pages)

  ends = chapter_ends(pages)
  var gaps = List<Gap>()
  var start: Size = 0, chapter_end = -1
  for index, page in pages {
    invariant start <= index and every at in start..index { pages[at].source is :blank }
    invariant if gaps.last() is some(last) {
      gaps[0].start == 0 and start == last.end + 1
    } else {
      start == 0
    }

    invariant every gap in gaps { is_gap(pages, gap) }

    // `chapter_end` is the furthest page of any chapter that has begun.
    invariant chapter_end == -1 or any earlier in 0..start {
      chapter_at(pages, earlier) is not none
        and chapter_at(pages, earlier) == chapter_at(pages, chapter_end)
    }

    invariant every earlier in 0..start {
      if chapter_at(pages, earlier) is some(line) {
        ends.get(line) is some(end) and end <= chapter_end
      }
    }

    if page.source is :blank { continue }
    gaps.push(Gap {
      start,
      end: index,
      story_runs_on: start > 0 and story_runs_on(pages[start - 1], page),
      is_inside_spread: start > 0 and is_inside_spread(pages[start - 1], page),
      is_inside_chapter: index <= chapter_end,
    })

    start = index + 1
    if page.source is :magazine(original) {
      end = ends.get(original.chapter.line) else panic("each page's chapter has a last page")
      chapter_end = max(chapter_end, end)
    }
  }

  follows_closing_insert = start > 0 and pages[start - 1].source is :insert(_)
  gaps.push(Gap { start, end: pages.size, follows_closing_insert })
  gaps
}
