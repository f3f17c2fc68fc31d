// The trimmed page runs from 3 to 131 across the artwork, and from 3 to 185 down it.
const b6 = Paper { width: 128, height: 182, bleed: 3, safety: 2, gutter: 10 }

fn square(x: Position, y: Position) -> Rectangle { Rectangle { x, y, width: 20, height: 20 } }

fn past(edge: Edge, depth: Millimeters) -> List<Overrun> { [Overrun { edge, depth }] }

test "the spine is at the left of a right-hand page, and at the right of a left-hand one" {
  expect b6.overruns(:right, square(6, 50)) == past(:spine, 7)
  expect b6.overruns(:left, square(6, 50)).is_empty()
  expect b6.overruns(:left, square(108, 50)) == past(:spine, 7)
  expect b6.overruns(:right, square(108, 50)).is_empty()
}

test "an area may touch each limit, but not cross it" {
  expect b6.overruns(:right, Rectangle { x: 13, y: 5, width: 116, height: 178 }).is_empty()
  expect b6.overruns(:left, Rectangle { x: 5, y: 5, width: 116, height: 178 }).is_empty()
  expect b6.overruns(:right, square(12.999, 50)) == past(:spine, 0.001)
  expect b6.overruns(:right, square(109.001, 50)) == past(:outer, 0.001)
  expect b6.overruns(:left, square(101.001, 50)) == past(:spine, 0.001)
  expect b6.overruns(:left, square(4.999, 50)) == past(:outer, 0.001)
  expect b6.overruns(each(Side.all), square(50, 4.999)) == past(:top, 0.001)
  expect b6.overruns(each(Side.all), square(50, 163.001)) == past(:bottom, 0.001)
}

test "an area can be lost at several edges, or lie off the artwork altogether" {
  expect b6.overruns(:right, square(0, 0)) == past(:spine, 13) + past(:top, 5)
  expect b6.overruns(:right, square(-50, 50)) == past(:spine, 63)
}

test "margins that meet leave nothing to read" {
  expect b6.has_readable_area()
  expect not Paper { ..b6, gutter: 126 }.has_readable_area()
  expect not Paper { ..b6, height: 4 }.has_readable_area()
}
