import ./plan { Chapter, Original, Positive }

// Makes pages from their magazine numbers, where 0 stands for an insertion.
fn book(numbers: [Int]) -> List<Page> {
  chapter = Chapter { line: 1, title: Frozen.of(Text("One")) }
  numbers.map(number => {
    in_magazine = Positive.of(number) else return Page { line: 1, source: :blank }
    Page { line: 1, source: :magazine(Original { chapter, number: in_magazine }) }
  })
}

test "pages that move by an even number aren't displaced" {
  expect displaced_runs(book([41, 42, 0, 0, 43, 44])).is_empty()
  expect displaced_runs(book([0, 0, 0])).is_empty()
  expect displaced_runs([]).is_empty()
}

test "an insertion that puts a chapter on its side isn't blamed for a later run" {
  expect displaced_runs(book([0, 40, 41, 0, 42])) == [Run { first: 5, last: 5, insertion: 4 }]
}

test "the earliest of several insertions is named" {
  expect displaced_runs(book([41, 0, 0, 0, 42, 43])) == [Run { first: 5, last: 6, insertion: 2 }]
  expect displaced_runs(book([0, 0, 40])) == [Run { first: 3, last: 3, insertion: 1 }]
}

test "a run goes on past insertions that leave it displaced" {
  expect displaced_runs(book([0, 41, 0, 0, 42, 0])) == [Run { first: 2, last: 5, insertion: 1 }]
}

test "a second insertion ends a run, and a third starts another" {
  expect displaced_runs(book([0, 41, 42, 0, 43, 0, 44]))
    == [Run { first: 2, last: 3, insertion: 1 }, Run { first: 7, last: 7, insertion: 6 }]
}

test "a run can start without an insertion" {
  expect displaced_runs(book([40, 41])) == [Run { first: 1, last: 2, insertion: none }]
  expect displaced_runs(book([0, 40, 41, 43])) == [Run { first: 4, last: 4, insertion: none }]
}
