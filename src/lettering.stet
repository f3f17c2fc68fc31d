// Finds the lettering that would be cut off or swallowed by the spine.
import ./binding { PageNumber, side_of }
import ./paper { Overrun, Paper, is_wholly_readable }
import ./plan { LetteringBox, Page }

pub data LostBox { page: PageNumber, box: LetteringBox, overruns: List<Overrun> }

// A box is judged on the side where its page lands in the book, whatever side it was drawn for.
pub spec fn is_lost(paper: Paper, number: Int, box: LetteringBox) -> Bool {
  not is_wholly_readable(paper, side_of(number), box.area)
}

pub fn lost_lettering(paper: Paper, pages: [Page]) -> List<LostBox> {
  // Every box that's lost is reported.
  claim every index, page in pages {
    every box in page.boxes {
      if is_lost(paper, index + 1, box) {
        any lost in result { lost.page == index + 1 and lost.box == box }
      }
    }
  }

  // Nothing else is.
  claim every lost in result {
    lost.page <= pages.size
      and pages[lost.page - 1].boxes.has(lost.box)
      and is_lost(paper, lost.page, lost.box)
  }

  var found = List<LostBox>()
  for index, page in pages {
    for box in page.boxes {
      overruns = paper.overruns(side_of(index + 1), box.area)
      if not overruns.is_empty() { found.push(LostBox { page: index + 1, box, overruns }) }
    }
  }

  found
}
