import ./samples { read_book }

fn gaps_of(lines: Str) -> List<Gap> { find_gaps(read_book(lines).pages) }

test "a gap holds the plain blanks between two fixed pages, or at an end of the book" {
  expect gaps_of("blank, blank, insert A, blank keep, blank, page 1, blank")
      .map(gap => (gap.start, gap.end))
    == [(0, 2), (3, 3), (4, 5), (6, 7)]
  expect gaps_of("blank, blank") == [Gap { start: 0, end: 2 }]
}

test "the story runs on only to the page that's numbered next, under the same chapter line" {
  expect gaps_of("page 1, page 2, blank, page 3").map(gap => gap.story_runs_on)
    == [false, true, true, false]

  next = each("page 4", "page 2", "page 1", "chapter One, page 3", "insert A, page 3")
  expect not gaps_of("page 2, {next}").any(gap => gap.story_runs_on)
}

test "the story doesn't run on across a kept blank, or from the largest number" {
  lines = each("page 2, blank keep, page 3", "page {Int.max_value()}, page 1")
  expect not gaps_of(lines).any(gap => gap.story_runs_on)
}

test "a chapter reaches from its first magazine page to its last" {
  lines = "insert A, page 1, insert B, page 7, insert C, chapter One, page 8, page 9"
  expect gaps_of(lines).map(gap => gap.is_inside_chapter)
    == [false, false, true, true, false, false, true, false]
}

test "a gap is inside a spread only between its right half and its left" {
  expect gaps_of("insert A, spread right X, blank, insert B, spread left X")[1].is_inside_spread

  (first, second) = each(("left X", "right X"), ("right X", "left Y"))
  expect not gaps_of("insert A, spread {first}, insert B, spread {second}")[1].is_inside_spread
}

test "an insert closes the book only if it's the last fixed page" {
  expect gaps_of("insert A, page 1, insert B, insert C{each("", ", blank, chapter Two")}")
      .map(gap => gap.follows_closing_insert)
    == [false, false, false, false, true]

  lines = each("insert A, blank keep", "insert A, page 1, blank", "blank")
  expect not gaps_of(lines).any(gap => gap.follows_closing_insert)
}
