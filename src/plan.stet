// What the editor supplies: the pages in reading order, and what the printer requires.
import ./binding { Side }
import ./paper { Paper, Rectangle }

pub type Positive = Int where it >= 1

pub data Plan { paper: Paper, multiple: Positive, pages: List<Page> }

// `line` is where the plan lists this page. A blank has no marks, even if it's kept. The reader
// refuses them, and the `where` tells that to the proof of `repair.best_changes`, which needs it to
// show that a plan with no faults has no spread that blanks can't mend.
pub data Page {
  line: Int,
  source: Source,
  half: Half? = none,
  surprise: Text? = none,
  boxes: List<LetteringBox> = [],
}
  where source is :magazine(_) | :insert(_)
    or (half is none and surprise is none and boxes.is_empty())

// A `kept_blank` differs from a `blank` only in that a repair may not take it out.
pub type Source = magazine(Original) | insert(title: Text) | blank | kept_blank

// Where a page was first printed.
pub data Original { chapter: Chapter, number: Positive }

// `line` tells apart two chapters with one title. A chapter's pages share one copy of the title.
pub data Chapter { line: Int, title: Frozen<Text> }

// One side of the two-page picture that's named `spread`.
pub data Half { spread: Text, side: Side }

// So a spread's name stands for at most one page on each side.
pub spec fn has_each_half_once(pages: [Page]) -> Bool {
  every index, page in pages {
    every earlier in 0..index { page.half is none or pages[earlier].half != page.half }
  }
}

pub data LetteringBox { line: Int, area: Rectangle, words: Text }

pub fn Source.describe(self) -> Text {
  match self {
    :magazine(original) => "{original.chapter.title}, magazine page {original.number}"
    :insert(title) => title
    :blank | :kept_blank => "blank"
  }
}
