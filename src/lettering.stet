// Finds the lettering that would be cut off or swallowed by the spine.
import ./binding { PageNumber, side_of }
import ./paper { Overrun, Paper, is_wholly_readable, lists_overruns }
import ./plan { LetteringBox, Page }

pub data LostBox { page: PageNumber, box: LetteringBox, overruns: List<Overrun> }

// A box is judged on the side where its page lands in the book, whatever side it was drawn for.
pub spec fn is_lost(paper: Paper, number: Int, box: LetteringBox) -> Bool {
  not is_wholly_readable(paper, side_of(number), box.area)
}

spec fn reports_every_lost_box(listed: [LostBox], paper: Paper, pages: [Page]) -> Bool {
  every index, page in pages {
    every box in page.boxes {
      if is_lost(paper, index + 1, box) {
        any lost in listed { lost.page == index + 1 and lost.box == box }
      }
    }
  }
}

spec fn is_true_loss(lost: LostBox, paper: Paper, pages: [Page]) -> Bool {
  lost.page <= pages.size
    and pages[lost.page - 1].boxes.has(lost.box)
    and is_lost(paper, lost.page, lost.box)
    and lists_overruns(lost.overruns, paper, side_of(lost.page), lost.box.area)
}

spec fn count_lost(paper: Paper, number: Int, boxes: [LetteringBox]) -> Int {
  boxes.count(box => is_lost(paper, number, box))
}

// Each lost box is listed once, with the edges that it crosses, and nothing else is.
pub spec fn lists_lost_lettering(listed: [LostBox], paper: Paper, pages: [Page]) -> Bool {
  reports_every_lost_box(listed, paper, pages)
    and (every lost in listed { is_true_loss(lost, paper, pages) })
    and listed.size
      == range_list(0, pages.size).sum(at => count_lost(paper, at + 1, pages[at].boxes))
}

pub fn lost_lettering(paper: Paper, pages: [Page]) -> List<LostBox> {
  claim lists_lost_lettering(result, paper, pages)

  var found = List<LostBox>()
  for index, page in pages {
    for box in page.boxes {
      overruns = paper.overruns(side_of(index + 1), box.area)
      if not overruns.is_empty() { found.push(LostBox { page: index + 1, box, overruns }) }
    }
  }

  found
}
