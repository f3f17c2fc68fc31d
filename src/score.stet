// Says how good a repair is. Each gap and each fixed page has its own share of the score.
import ./binding { Side, side_of }
import ./gaps { Gap }
import ./paper { Paper }
import ./plan { Page }

// Lower is better, and the first field that differs decides. Every repair has the same fixed pages,
// so those aren't counted. The claims have their own version of this, `ranking.Tally`.
pub data Score {
  split_spreads: Int = 0,
  spoiled_surprises: Int = 0,
  lost_boxes: Int = 0,
  blanks: Int = 0,
  blanks_after_closing_insert: Int = 0,
  blanks_inside_chapters: Int = 0,
  changes: Int = 0,
  displaced_pages: Int = 0,
}

pub Score is Ordered

fn add(a: Int, b: Int) -> Int {
  a.checked_add(b) else panic("a score counts parts of one book")
}

pub fn Score.plus(self, other: Score) -> Score {
  Score {
    split_spreads: add(@split_spreads, other.split_spreads),
    spoiled_surprises: add(@spoiled_surprises, other.spoiled_surprises),
    lost_boxes: add(@lost_boxes, other.lost_boxes),
    blanks: add(@blanks, other.blanks),
    blanks_after_closing_insert: add(
      @blanks_after_closing_insert, other.blanks_after_closing_insert,
    ),
    blanks_inside_chapters: add(@blanks_inside_chapters, other.blanks_inside_chapters),
    changes: add(@changes, other.changes),
    displaced_pages: add(@displaced_pages, other.displaced_pages),
  }
}

fn one_if(holds: Bool) -> Int {
  if holds { 1 } else { 0 }
}

// The share of a fixed page that lands on this side.
pub fn page_score(paper: Paper, page: Page, side: Side) -> Score {
  Score {
    spoiled_surprises: one_if(page.surprise is not none and side == :left),
    lost_boxes: page.boxes.count(box => not paper.overruns(side, box.area).is_empty()),
    displaced_pages: one_if(
      page.source is :magazine(original) and side_of(original.number) != side
    ),
  }
}

// The share of a gap that's left with this many blanks, where the page after it is on `next_side`.
pub fn gap_score(gap: Gap, blanks: Size, next_side: Side) -> Score {
  Score {
    split_spreads: one_if(gap.is_inside_spread and (blanks > 0 or next_side == :right)),
    blanks,
    blanks_after_closing_insert: if gap.follows_closing_insert { blanks } else { 0 },
    blanks_inside_chapters: if gap.is_inside_chapter { blanks } else { 0 },
    changes: (blanks - gap.given_blanks()).abs(),
  }
}
