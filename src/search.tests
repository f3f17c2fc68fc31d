import ./gaps { find_gaps }
import ./samples { read_book }

fn best_for(lines: Str, multiple: Int = 1) -> List<Size> {
  plan = read_book(lines, multiple)
  best_blanks(plan, find_gaps(plan.pages))
}

const lost_on_right = "box 6 50 20 30 Wait!"
const lost_on_left = "box 90 50 20 30 Go!"

test "a spread is mended, though that leaves more faults in all" {
  expect best_for("page 2, spread right X, {lost_on_right}, page 3, spread left X, surprise Y")
    == [1, 0, 0]
}

test "a surprise is saved before any number of boxes" {
  expect best_for("insert A, surprise Y, {lost_on_right}, {lost_on_right}") == [1, 0]
}

test "a box is saved, though that takes a whole multiple of pages more" {
  expect best_for("insert A, insert B, {lost_on_right}", multiple: 2) == [0, 1, 1]
}

test "fewer pages come before fewer changes" {
  expect best_for("blank, blank, blank, insert A, surprise Y") == [1, 0]
}

test "fewer blanks inside chapters come before fewer changes" {
  expect best_for("page 1, blank, blank, page 2", multiple: 5) == [0, 0, 3]
}

test "fewer blanks after a closing insert come before fewer inside chapters" {
  // One of the spreads has to be split. With no blank in the chapter, there's one at the end.
  start = "page 1, page 2, surprise Z, page 4, spread right X, page 5, spread left X, page 6"
  expect best_for("{start}, page 7, spread right Y, insert A, spread left Y", multiple: 8)
    == [0, 0, 1, 0, 0, 0, 0, 0]
}

test "fewer changes come before fewer displaced pages" {
  expect best_for("page 2, page 3, blank", multiple: 3) == [0, 0, 1]
}

test "a blank goes outside a chapter, though that displaces a page" {
  expect best_for("page 1, page 4, {lost_on_right}") == [1, 0, 0]
}

test "a blank goes where it displaces the fewest pages, or else as late as it can" {
  expect best_for("page 2, page 3, insert A", multiple: 4) == [1, 0, 0, 0]
  expect best_for("insert A, insert B, insert C, surprise Y") == [0, 0, 1, 0]
}

test "where the story runs on, a blank may stay but none is added" {
  expect best_for("page 2, surprise Y, page 3, surprise Z") == [0, 0, 0]
  expect best_for("page 2, surprise Y, blank, page 3, surprise Z") == [1, 1, 0]
}

test "a book of plain blanks keeps some pages" {
  expect best_for("blank, blank, blank", multiple: 2) == [2]
  expect best_for("blank", multiple: 128) == [128]
}

test "an odd multiple is met, and the sides are still right" {
  expect best_for("insert A, surprise Y, insert B, surprise Z", multiple: 3) == [1, 3, 0]
  expect best_for("insert A, surprise Y", multiple: 127) == [125, 1]
}

test "padding goes directly before a closing insert, and blanks after it are moved there" {
  expect best_for("page 1, insert Afterword, insert Colophon", multiple: 8) == [0, 0, 5, 0]
  expect best_for("page 1, insert A, blank, blank", multiple: 4) == [0, 2, 0]
  expect best_for("insert A", multiple: 128) == [127, 0]
}

test "a closing insert isn't put last if that loses a box, spoils a surprise or splits a spread" {
  expect best_for("page 1, page 2, insert A, {lost_on_right}", multiple: 8) == [0, 0, 4, 1]
  expect best_for("page 1, insert A, surprise Y", multiple: 5) == [0, 2, 1]
  expect best_for("page 2, spread right X, insert A, spread left X", multiple: 8) == [5, 0, 1]
}

test "a closing insert isn't put last if that takes more pages" {
  expect best_for("insert A, surprise Y", multiple: 3) == [1, 1]  // It could be page 6 of 6.
}

test "a closing insert goes last if it has as many faults there as anywhere" {
  expect best_for("insert A, {lost_on_right}, {lost_on_left}", multiple: 4) == [3, 0]
}

test "padding goes before a closing spread, and before the chapter that it's part of" {
  spread = "spread right X, insert B, spread left X"
  expect best_for("page 1, insert A, {spread}", multiple: 7) == [0, 4, 0, 0]
  expect best_for("insert A, page 2, page 5, page 6, {spread}", multiple: 9) == [0, 4, 0, 0, 0, 0]
}

test "padding goes inside a closing spread that's split anyway" {
  lines = "page 2, spread right X, page 3, spread left X, page 4, page 5, spread right Y"
  expect best_for("{lines}, insert A, spread left Y", multiple: 12) == [1, 0, 0, 0, 6, 0]
}
