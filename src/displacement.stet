// Finds the magazine pages that have changed sides in the book, and the insertions behind them.
import ./binding { PageNumber, side_of }
import ./plan { Page }

// A run goes from one displaced page to another, and only a magazine page that has kept its side
// ends it. `insertion` is none if the magazine pages don't alternate sides by themselves, as when
// an advertisement between two of them was dropped.
pub data Run { first: PageNumber, last: PageNumber, insertion: PageNumber? }

spec fn is_inserted(pages: [Page], number: Int) -> Bool {
  1 <= number <= pages.size and pages[number - 1].source is not :magazine(_)
}

spec fn is_displaced(pages: [Page], number: Int) -> Bool {
  1 <= number <= pages.size
    and pages[number - 1].source is :magazine(original)
    and (number - original.number) % 2 != 0
}

spec fn is_in_place(pages: [Page], number: Int) -> Bool {
  1 <= number <= pages.size and not is_inserted(pages, number) and not is_displaced(pages, number)
}

spec fn is_unbroken(pages: [Page], run: Run) -> Bool {
  run.first <= run.last
    and is_displaced(pages, run.first)
    and is_displaced(pages, run.last)
    and every number in run.first..=run.last { not is_in_place(pages, number) }
}

// Going back from the run there are only insertions, up to a page that's in place or the front of
// the book. The run names the earliest of them, if there are any.
spec fn names_earliest_insertion(pages: [Page], run: Run) -> Bool {
  start = run.insertion else run.first
  (run.insertion is none or start < run.first)
    and (start == 1 or is_in_place(pages, start - 1))
    and every number in start..run.first { is_inserted(pages, number) }
}

spec fn covers_displaced_pages(listed: [Run], pages: [Page]) -> Bool {
  every number in 1..=pages.size {
    if is_displaced(pages, number) {
      any run in listed { run.first <= number <= run.last }
    }
  }
}

// Every displaced page is in a run that names its insertion, and no two runs overlap.
pub spec fn lists_displaced_runs(listed: [Run], pages: [Page]) -> Bool {
  covers_displaced_pages(listed, pages)
    and (every run in listed {
      is_unbroken(pages, run) and names_earliest_insertion(pages, run)
    })
    and every at in 1..listed.size { listed[at - 1].last < listed[at].first }
}

pub fn displaced_runs(pages: [Page]) -> List<Run> {
  claim lists_displaced_runs(result, pages)

  var runs = List<Run>()
  var last_in_place: Size = 0
  for index, page in pages {
    invariant last_in_place <= index and (last_in_place == 0 or is_in_place(pages, last_in_place))
    invariant every later in last_in_place + 1..=index { not is_in_place(pages, later) }
    invariant every run in runs { run.last <= index and is_unbroken(pages, run) }

    // A run's insertion is settled when the run starts, and extending the run leaves it alone.
    invariant every run in runs { names_earliest_insertion(pages, run) }
    invariant every done in 1..=index {
      if is_displaced(pages, done) {
        any run in runs { run.first <= done <= run.last }
      }
    }

    invariant every run in runs { run.last <= runs[runs.size - 1].last }

    :magazine(original) = page.source else continue
    number = index + 1
    if side_of(number) == side_of(original.number) {
      last_in_place = number
    } else if edit runs.last() is some(run) and run.last > last_in_place {
      run.last = number
    } else {
      insertion: PageNumber? = if last_in_place < index { last_in_place + 1 } else { none }
      runs.push(Run { first: number, last: number, insertion })
    }
  }

  runs
}

// No insertion is blamed in vain: without it, each page of its run is back on its magazine side.
pub proof fn taking_out_the_insertion_mends_the_run(pages: [Page]) {
  claim every run in displaced_runs(pages) {
    if run.insertion is some(insertion) {
      every number in run.first..=run.last {
        not is_displaced(pages[..insertion - 1] + pages[insertion..], number - 1)
      }
    }
  }
}
