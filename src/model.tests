// A slow model of the whole program, which shares no code with it. It lays the pages out opening by
// opening, where the program goes by whether a page's number is odd.

// There are few names and coordinates, so that halves often meet and boxes often touch a limit.
pub type Name = storm | duel
pub type Coordinate = Int where -1 <= it <= 9
pub type FirstPage = Int where 1 <= it <= 4
pub type Multiple = Int where 1 <= it <= 8

pub data Marks { is_surprise: Bool = false, boxes: List<(Coordinate, Coordinate)> = [] }

// What the editor does next with the magazine.
pub type Step =
  | take_page(Marks)
  | drop_page
  | start_chapter(FirstPage)
  | take_half(Name, is_right: Bool)
  | take_spread(Name)
  | insert(Marks)
  | insert_half(Name, is_right: Bool)
  | insert_blank
  | keep_blank

// Boxes are 2 mm wide and 3 mm high. The trimmed page runs from 1 to 10 across and 1 to 11 down.
const printer: List<Str> = ["size 9 10", "bleed 1", "safety 1", "gutter 3", "chapter Part 1"]

// Where a magazine page was first printed.
data Origin { chapter: Int, number: Int }

type Kind = magazine(Origin) | insert | blank | kept_blank

data Sheet { line: Int, kind: Kind, half: (Name, Bool)? = none, marks: Marks = Marks {} }

pub type Book {
  lines: List<Text>,
  multiple: Multiple,
  chapter: Int = 1,
  sheets: List<Sheet> = [],
  unmarked: List<Name> = [],  // the spreads whose halves become ordinary pages
}

fn hand(is_right: Bool) -> Str {
  if is_right { "right" } else { "left" }
}

// The first page lies alone on the left. Each turn then shows a right page and a left one.
fn right_hand_pages(count: Int) -> List<Int> {
  var pages = List<Int>()
  for page in 2..=count by 2 { pages.push(page) }
  pages
}

fn Origin.was_right(self) -> Bool { right_hand_pages(@number).has(@number) }

fn Sheet.origin(self) -> Origin? {
  if @kind is :magazine(origin) { origin } else { none }
}

fn Sheet.title(self) -> Text {
  match @kind {
    :magazine(origin) => "Part {origin.chapter}, magazine page {origin.number}"
    :insert => "Extra"
    :blank | :kept_blank => "blank"
  }
}

fn Book.page_of(self, half: (Name, Bool)) -> Int? {
  @sheets.find_where(sheet => sheet.half == half).map(index => index + 1)
}

fn Book.add(edit self, kind: Kind, half: (Name, Bool)? = none, marks: Marks = Marks {}) {
  // A plan that gives a half twice is refused, so a repeat becomes an ordinary page.
  is_new = half is some(given) and @page_of(given) is none and not @unmarked.has(given.0)
  new_half = if is_new { half } else { none }
  @lines.push(match kind {
    :magazine(origin) => "page {origin.number}"
    :insert => "insert Extra"
    :blank => "blank"
    :kept_blank => "blank keep"
  })

  @sheets.push(Sheet { line: @lines.size, kind, half: new_half, marks })
  for (x, y) in marks.boxes { @lines.push("box {x} {y} 2 3 Hey") }
  if marks.is_surprise { @lines.push("surprise Boo") }
  if new_half is some((name, is_right)) { @lines.push("spread {hand(is_right)} {name.name}") }
}

fn Book.take_page(edit self, edit number: Int, half: (Name, Bool)?, marks: Marks = Marks {}) {
  number += 1
  @add(:magazine(Origin { chapter: @chapter, number }), half, marks)
}

pub fn gather(steps: [Step], multiple: Multiple, unmarked: [Name] = []) -> Book {
  lines = printer.map(line => Text(line)) + ["multiple {multiple}"]
  var book = Book { lines, multiple, unmarked }
  var magazine_page = 0
  for step in steps {
    match step {
      :take_page(marks) => book.take_page(edit magazine_page, none, marks)
      :drop_page => magazine_page += 1
      :start_chapter(first_page) => {
        book.chapter += 1
        book.lines.push("chapter Part {book.chapter}")
        magazine_page = first_page - 1
      }
      :take_half(name, is_right) => book.take_page(edit magazine_page, (name, is_right))
      :take_spread(name) => for is_right in [true, false] {
        book.take_page(edit magazine_page, (name, is_right))
      }
      :insert(marks) => book.add(:insert, none, marks)
      :insert_half(name, is_right) => book.add(:insert, (name, is_right))
      :insert_blank => book.add(:blank)
      :keep_blank => book.add(:kept_blank)
    }
  }

  book
}

pub fn Book.plan(self) -> Text { @lines.join("\n") }

fn Book.is_right(self, page: Int) -> Bool { right_hand_pages(@sheets.size).has(page) }

fn Book.at(self, page: Int) -> Text { "page {page} (line {@sheets[page - 1].line})" }

fn Book.spread_fault(self, name: Name) -> Text? {
  match (@page_of((name, true)), @page_of((name, false))) {
    (none, none) => none
    (some(right), none) => "the left half is missing. The right is on {@at(right)}"
    (none, some(left)) => "the right half is missing. The left is on {@at(left)}"
    (some(right), some(left)) => {
      if @is_right(right) and left == right + 1 { return none }
      how = match left - right {
        1 => "a page turn comes between its halves"
        gap if gap > 1 => "its halves have {(gap - 1).with_noun("page")} between them"
        else => "the left half is read first"
      }

      "{how}. The right is on {@at(right)} and the left on {@at(left)}"
    }
  }
}

fn Book.spreads(self) -> List<Text> {
  names = Set.of(@sheets.filter_map(sheet => sheet.half.map(half => half.0))).keys()
  names.filter_map(name => @spread_fault(name).map(fault => "\"{name.name}\": {fault}."))
}

fn Book.surprises(self) -> List<Text> {
  var entries = List<Text>()
  for index, sheet in @sheets {
    if not sheet.marks.is_surprise or @is_right(index + 1) { continue }
    why = if index == 0 { "before any turn" } else { "in view while page {index} is read" }
    entries.push("\"Boo\" is on {@at(index + 1)}, {why}.")
  }

  entries
}

fn Book.lettering(self) -> List<Text> {
  var entries = List<Text>()
  for index, sheet in @sheets {
    for at, (x, y) in sheet.marks.boxes {
      // Across, 4 to 9 can be read on a right page and 2 to 7 on a left one. Down, 2 to 10 can.
      (spine, outer) = if @is_right(index + 1) { (4 - x, x + 2 - 9) } else { (x + 2 - 7, 2 - x) }
      var losses = List<Text>()
      if spine > 0 { losses.push("{spine} mm into the spine") }
      if outer > 0 { losses.push("{outer} mm into the outer trim") }
      if y < 2 { losses.push("{2 - y} mm into the top trim") }
      if y + 3 > 10 { losses.push("{y + 3 - 10} mm into the bottom trim") }
      if losses.is_empty() { continue }
      place = "page {index + 1} (line {sheet.line + at + 1})"
      entries.push("\"Hey\" on {place} runs {losses.join(" and ")}.")
    }
  }

  entries
}

fn Book.page_count(self) -> List<Text> {
  count = @sheets.size
  var enough = 0
  while enough < count { enough += @multiple }
  if enough == count { return [] }
  fewer = enough - @multiple
  removal = if fewer > 0 { ", or take out {count - fewer}" } else { "" }
  ["{count} isn't a multiple of {@multiple}. Add {enough - count} at the end{removal}."]
}

fn Book.cause(self, first: Int) -> Text {
  var earliest = first
  while earliest > 1 and @sheets[earliest - 2].origin() is none { earliest -= 1 }
  if earliest < first {
    return "The earliest insertion behind this is {@at(earliest)}: {@sheets[earliest - 1].title()}"
  }

  side = hand(not @is_right(first))  // The page is displaced, so it was on the other side.
  why = if first == 1 {
    "opens the book, but was a {side}-hand page"
  } else {
    "and the page before it were both {side}-hand pages"
  }

  "No insertion is behind this: {@at(first)} {why} in the magazine"
}

fn Book.runs(self) -> List<Text> {
  var magazine_pages = List<(Int, Bool)>()
  for index, sheet in @sheets {
    origin = sheet.origin() else continue
    magazine_pages.push((index + 1, origin.was_right() != @is_right(index + 1)))
  }

  var entries = List<Text>()
  for group in magazine_pages.chunks_by(page => page.1) {
    (first, has_moved) = group[0]
    last = group[group.size - 1].0
    pages = if first == last { "Page {first} has" } else { "Pages {first} to {last} have" }
    if has_moved { entries.push("{pages} changed sides. {@cause(first)}.") }
  }

  entries
}

// Returns what --layout adds. Each opening is a left page, its number, the right number and page.
pub fn Book.layout(self) -> Text {
  var openings: List<[Text; 4]> = [
    ["Left", "", "", "Right"],
    ["(back cover)", "", "", "(front cover)"],
  ]
  for index, sheet in @sheets {
    if @is_right(index + 1) {
      openings.push(["(back cover)", "", "{index + 1}", sheet.title()])
    } else {
      edit opening = openings[openings.size - 1]
      opening[0] = sheet.title()
      opening[1] = "{index + 1}"
    }
  }

  widths = [0, 1, 2].map(column => openings.map(opening => opening[column].size).max() else 0)
  lines = openings.map(opening => {
    left = "{opening[0].pad_start(widths[0])}  {opening[1].pad_start(widths[1])}"
    "{left}  |  {opening[2].pad_end(widths[2])}  {opening[3]}\n"
  })

  if @sheets.is_empty() { "" } else { lines.join("") + "\n" }
}

// Returns the exit code and standard output that the program should give.
pub fn Book.outcome(self) -> (Int, Text) {
  if @sheets.is_empty() { return (2, "") }
  sections: List<(Str, List<Text>)> = [
    ("Split spreads", @spreads()),
    ("Spoiled surprises", @surprises()),
    ("Lost lettering", @lettering()),
    ("Page count", @page_count()),
    ("Displaced pages", @runs()),
  ]

  var report = ""
  for (heading, entries) in sections {
    if not entries.is_empty() { report.add("{heading}\n  {entries.join("\n  ")}\n\n") }
  }

  faults = sections[..4].sum(section => section.1.size)
  verdict = if faults == 0 { "No faults" } else { faults.with_noun("fault") }
  (min(faults, 1), "{report}{verdict} in {@sheets.size.with_noun("page")}.\n")
}

// A repair is modeled by making many books, checking each as above, and taking the best. It's given
// as `counts`, the number of blanks in each gap.

// The lines of a gap's plain blanks, and the fixed pages that come before and after it.
data Gap { blanks: List<Int> = [], earlier: List<Sheet> = [], later: List<Sheet> }

fn Book.fixed(self) -> List<Sheet> { @sheets.filter(sheet => sheet.kind != :blank) }

// Returns each half of a spread that --repair refuses, as its name and its page's line.
fn Book.unmendable_halves(self) -> List<(Name, Int)> {
  halves = @fixed().map(sheet => sheet.half)
  @sheets.filter_map(sheet => {
    (name, _) = try sheet.half
    is_mendable =
      halves.find((name, true)) is some(right) and halves.find((name, false)) == right + 1
    if is_mendable { none } else { (name, sheet.line) }
  })
}

pub fn Book.first_unmendable_half(self) -> (Name, Int)? { @unmendable_halves().first() }

// Gathers a book with only the spreads that --repair accepts.
pub fn gather_mendable(steps: [Step], multiple: Multiple) -> Book {
  gather(steps, multiple, unmarked: gather(steps, multiple).unmendable_halves().map(half => half.0))
}

fn Book.gaps(self) -> List<Gap> {
  fixed = @fixed()
  var gaps = List.filled_by(fixed.size + 1, at => Gap { earlier: fixed[..at], later: fixed[at..] })
  for sheet in @sheets {
    if sheet.kind == :blank {
      gaps[fixed.count(other => other.line < sheet.line)].blanks.push(sheet.line)
    }
  }

  gaps
}

fn Gap.story_runs_on(self) -> Bool {
  @earlier.last()?.kind is some(:magazine(origin))
    and @later.first()?.kind == Kind.magazine(Origin { ..origin, number: origin.number + 1 })
}

fn Gap.is_inside_chapter(self) -> Bool {
  chapters = @earlier.filter_map(sheet => sheet.origin()).map(origin => origin.chapter)
  @later.any(sheet => sheet.kind is :magazine(origin) and chapters.has(origin.chapter))
}

// There's no end to the allowed repairs, so this returns those that could be the best. In them, one
// gap gains up to twice the multiple, and no other gains more than one blank. That's enough:
//
// - Say that two gaps each gain a pair or more. Moving a pair between them leaves every page on its
//   side, and splits no spread that was whole. What that does to the rest of the rank is reversed
//   if the pair goes the other way, so one of the two moves makes a better book.
// - If a gap gains more than twice the multiple, taking that many out leaves every page on its side
//   too, and makes a shorter book that the printer still takes.
fn Book.candidates(self, gaps: [Gap]) -> List<List<Int>> {
  var candidates = Set<List<Int>>()
  for padded in 0..gaps.size {
    var repairs: List<List<Int>> = [[]]
    for at, gap in gaps {
      most_gained = if gap.story_runs_on() { 0 } else if at == padded { 2 * @multiple } else { 1 }
      most = gap.blanks.size + most_gained
      repairs = repairs.flat_map(start => List.filled_by(most + 1, count => start + [count]))
    }

    for counts in repairs {
      pages = gaps.size - 1 + counts.sum()
      if pages > 0 and pages % @multiple == 0 { candidates.add(counts) }
    }
  }

  candidates.keys()
}

fn Book.with_blanks(self, gaps: [Gap], counts: [Int]) -> Book {
  var book = Book { lines: [], multiple: @multiple }
  for at, gap in gaps {
    book.sheets.grow_by(counts[at], Sheet { line: 0, kind: :blank })
    book.sheets.extend(gap.later.first_items(1))
  }

  book
}

// The order in README.md. The first number that differs decides, so the counts at the end settle a
// tie.
fn Book.rank(self, gaps: [Gap], counts: [Int]) -> List<Int> {
  book = @with_blanks(gaps, counts)
  var blanks_inside_chapters = 0, changes = 0, displaced_pages = 0
  for at, gap in gaps {
    changes += (counts[at] - gap.blanks.size).abs()
    if gap.is_inside_chapter() { blanks_inside_chapters += counts[at] }
  }

  for index, sheet in book.sheets {
    if sheet.kind is :magazine(origin) and origin.was_right() != book.is_right(index + 1) {
      displaced_pages += 1
    }
  }

  faults: List<Int> = [book.spreads().size, book.surprises().size, book.lettering().size]
  blanks_after_closing_insert = if @has_closing_insert() { counts[counts.size - 1] } else { 0 }
  faults
    + [book.sheets.size, blanks_after_closing_insert, blanks_inside_chapters]
    + [changes, displaced_pages]
    + counts
}

fn Book.has_closing_insert(self) -> Bool { @fixed().last()?.kind == Kind.insert }

fn Book.best_repair(self, gaps: [Gap]) -> List<Int> {
  @candidates(gaps).min_by(counts => @rank(gaps, counts)) else panic("there's a repair")
}

fn Book.plan_with_blanks(self, gaps: [Gap], counts: [Int]) -> Text {
  var lines = @lines.map(line => "{line}\n")
  _ = lines[lines.size - 1].pop()  // The last line has no ending.
  for at, gap in gaps {
    for line in gap.blanks[min(counts[at], gap.blanks.size)..] { lines[line - 1] = "" }
    if counts[at] <= gap.blanks.size { continue }
    added = "blank\n".repeat(counts[at] - gap.blanks.size)
    var above = (gap.later.first()?.line else lines.size + 1) - 1
    if above < @sheets[0].line {
      lines[above] = added + lines[above]
    } else {
      while @lines[above - 1].starts_with("chapter") { above -= 1 }
      lines[above - 1] = "{lines[above - 1].trim_end()}\n{added}"
    }
  }

  lines.join("")
}

// Returns the exit code, standard output and standard error that --repair should give, for a book
// whose spreads it accepts.
pub fn Book.repair(self) -> (Int, Text, Text) {
  if @sheets.is_empty() { return (2, "", "pageturn: the plan has no pages\n") }
  gaps = @gaps()
  counts = if @outcome().0 == 0 { gaps.map(gap => gap.blanks.size) } else { @best_repair(gaps) }

  var told = ""
  for at, gap in gaps {
    place =
      gap.later.first().map(next => "before {next.title()} (line {next.line})") else "at the end"
    gained = counts[at] - gap.blanks.size
    if gained > 0 { told.add("Added {gained.with_noun("blank")} {place}.\n") }
    if gained < 0 {
      told.add("Took out {(-gained).with_noun("blank")} {place}.\n")
    }
  }

  (exit_code, report) = @with_blanks(gaps, counts).outcome()
  closing_line = report.lines().last() else panic("a report has a closing line")
  (exit_code, @plan_with_blanks(gaps, counts), "{told}{closing_line}\n")
}
