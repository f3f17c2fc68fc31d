// Finds the places where a repair may add or take out blanks. Every page but a plain blank is
// fixed, and a gap lies between neighboring fixed pages, before the first and after the last.
import ./plan { Page }

// The gap holds the plain blanks `pages[start..end]`. The next fixed page, if any, is `pages[end]`.
pub data Gap {
  start: Size,
  end: Size,
  story_runs_on: Bool = false,
  is_inside_spread: Bool = false,  // after a spread's right half, and before its left
  is_inside_chapter: Bool = false,
} where start <= end

pub fn Gap.given_blanks(self) -> Size { @end - @start }

// A repair leaves this many blanks in the gap, which isn't the number that it was given.
pub data Change { gap: Gap, blanks: Size }

fn story_runs_on(page: Page, next: Page) -> Bool {
  page.source is :magazine(first)
    and next.source is :magazine(second)
    and first.chapter.line == second.chapter.line
    and first.number == second.number - 1
}

fn are_one_spread(page: Page, next: Page) -> Bool {
  page.half is some(first)
    and next.half is some(second)
    and first.spread == second.spread
    and first.side == :right
    and second.side == :left
}

// Returns the index of the last magazine page under each `chapter` line.
fn chapter_ends(pages: [Page]) -> Map<Int, Size> {
  var ends = Map<Int, Size>()
  for index, page in pages {
    if page.source is :magazine(original) { ends[original.chapter.line] = index }
  }

  ends
}

// Returns the gaps in book order. There's one more than there are fixed pages.
pub fn find_gaps(pages: [Page]) -> List<Gap> {
  ends = chapter_ends(pages)
  var gaps = List<Gap>()
  var start: Size = 0, chapter_end = -1
  for index, page in pages {
    if page.source is :blank { continue }
    gaps.push(Gap {
      start,
      end: index,
      story_runs_on: start > 0 and story_runs_on(pages[start - 1], page),
      is_inside_spread: start > 0 and are_one_spread(pages[start - 1], page),
      is_inside_chapter: index <= chapter_end,
    })

    start = index + 1
    if page.source is :magazine(original) {
      end = ends.get(original.chapter.line) else panic("each page's chapter has a last page")
      chapter_end = max(chapter_end, end)
    }
  }

  gaps.push(Gap { start, end: pages.size })
  gaps
}
