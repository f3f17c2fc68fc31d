// What the lines of a plan mean, for the reader's claims. `written` has the words of each line, and
// `values` are the words that follow a keyword.
part of reader

spec fn keyword_of(words: [Str]) -> Keyword? {
  if words.is_empty() { none } else { Keyword.from_name(words[0]) }
}

spec fn starts_page(keyword: Keyword?) -> Bool { keyword is some(:page | :insert | :blank) }

spec fn is_mark(keyword: Keyword) -> Bool { keyword is :spread | :surprise | :box }

// The number of pages in the first `count` lines, which is also the page that the last is under.
spec fn pages_in(written: [List<Str>], count: Int) -> Int {
  claim 0 <= result <= max(count, 0)

  if not (0 < count <= written.size) { return 0 }
  pages_in(written, count - 1) + if starts_page(keyword_of(written[count - 1])) { 1 } else { 0 }
}

// How many of the first `count` lines put this kind of mark under page `number`.
spec fn marks_in(written: [List<Str>], count: Int, number: Int, mark: Keyword) -> Int {
  if not (0 < count <= written.size) { return 0 }
  is_one = keyword_of(written[count - 1]) == mark and pages_in(written, count) == number
  marks_in(written, count - 1, number, mark) + if is_one { 1 } else { 0 }
}

// The values of the last line with this keyword, among the first `count` lines.
spec fn latest(written: [List<Str>], count: Int, keyword: Keyword) -> [Str] {
  if not (0 < count <= written.size) { return [] }
  if keyword_of(written[count - 1]) == keyword { return written[count - 1][1..] }
  latest(written, count - 1, keyword)
}

// The values from position `first` to the end of the line make up this title.
spec fn gives_title(values: [Str], first: Size, title: Str) -> Bool {
  first < values.size and values[first..].join(" ") == title
}

spec fn gives_number(values: [Str], number: Int) -> Bool {
  values.size == 1 and values[0].parse_digits(10) == number
}

// This is the last `chapter` among the first `count` lines.
spec fn is_latest_chapter(written: [List<Str>], count: Int, chapter: Chapter) -> Bool {
  gives_title(latest(written, count, :chapter), 0, chapter.title)
    and 1 <= chapter.line <= count <= written.size
    and keyword_of(written[chapter.line - 1]) == :chapter
    and every later in chapter.line..count { keyword_of(written[later]) != :chapter }
}

spec fn gives_source(keyword: Keyword, values: [Str], source: Source) -> Bool {
  match source {
    :magazine(original) => keyword == :page and gives_number(values, original.number)
    :insert(title) => keyword == :insert and gives_title(values, 0, title)
    :blank => keyword == :blank and values.is_empty()
    :kept_blank => keyword == :blank and values.size == 1 and values[0] == "keep"
  }
}

spec fn gives_half(values: [Str], half: Half) -> Bool {
  values.size > 1
    and values[0] == half.side.name
    and unicode.nfc_spec(values[1..].join(" ")) == half.spread
}

spec fn gives_box(values: [Str], box: LetteringBox) -> Bool {
  gives_title(values, 4, box.words)
    and Millimeters.read(values[0]) == box.area.x
    and Millimeters.read(values[1]) == box.area.y
    and Millimeters.read(values[2]) == box.area.width
    and Millimeters.read(values[3]) == box.area.height
}

spec fn has_mark(page: Page, mark: Keyword, values: [Str], line: Int) -> Bool {
  match mark {
    :spread => page.half is some(half) and gives_half(values, half)
    :surprise => page.surprise is some(title) and gives_title(values, 0, title)
    else => any box in page.boxes { box.line == line and gives_box(values, box) }
  }
}

// This line is empty, a comment or starts with a keyword. If it's a page, that page has its place
// in the order, and if it's a mark, that mark is on the page that it's written under.
spec fn keeps_line(pages: [Page], written: [List<Str>], index: Int) -> Bool {
  if not (0 <= index < written.size) { return false }
  words = written[index]
  keyword = keyword_of(words) else return words.is_empty() or words[0].starts_with("#")
  if not starts_page(keyword) and not is_mark(keyword) { return true }
  page = pages.get(pages_in(written, index + 1) - 1) else return false
  if is_mark(keyword) { return has_mark(page, keyword, words[1..], index + 1) }
  page.line == index + 1
    and gives_source(keyword, words[1..], page.source)
    and if page.source is :magazine(original) {
      is_latest_chapter(written, index, original.chapter)
    }
}

spec fn marks_on(page: Page, mark: Keyword) -> Int {
  match mark {
    :spread => if page.half is none { 0 } else { 1 }
    :surprise => if page.surprise is none { 0 } else { 1 }
    else => page.boxes.size
  }
}

// `pages` has every page and mark in the first `count` lines, and no others.
spec fn has_written_pages(pages: [Page], written: [List<Str>], count: Int) -> Bool {
  pages.size == pages_in(written, count)
    and (every index in 0..count { keeps_line(pages, written, index) })
    and every at, page in pages {
      every mark: Keyword {
        if is_mark(mark) {
          marks_on(page, mark) == marks_in(written, count, at + 1, mark)
        }
      }
    }
}

// How many of the first `count` lines start with this keyword.
spec fn lines_with(written: [List<Str>], count: Int, keyword: Keyword) -> Int {
  if not (0 < count <= written.size) { return 0 }
  is_one = keyword_of(written[count - 1]) == keyword
  lines_with(written, count - 1, keyword) + if is_one { 1 } else { 0 }
}

spec fn gives_size(values: [Str], width: Length, height: Length) -> Bool {
  values.size == 2
    and Millimeters.read(values[0]) == width
    and Millimeters.read(values[1]) == height
}

spec fn gives_margin(values: [Str], margin: Margin) -> Bool {
  values.size == 1 and Millimeters.read(values[0]) == margin
}

// Each of the printer's figures is on just one line, and `plan` has what that line says.
spec fn has_written_figures(plan: Plan, written: [List<Str>]) -> Bool {
  all = written.size
  (every figure: Keyword {
    if figure is :size | :bleed | :safety | :gutter | :multiple {
      lines_with(written, all, figure) == 1
    }
  })
    and gives_size(latest(written, all, :size), plan.paper.width, plan.paper.height)
    and gives_margin(latest(written, all, :bleed), plan.paper.bleed)
    and gives_margin(latest(written, all, :safety), plan.paper.safety)
    and gives_margin(latest(written, all, :gutter), plan.paper.gutter)
    and gives_number(latest(written, all, :multiple), plan.multiple)
}
