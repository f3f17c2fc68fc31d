// Why the pages that the reader builds, a line at a time, are those that are written.
part of reader

// `later` is `page` with one more mark, and has lost nothing.
spec fn adds_mark(page: Page, later: Page, line: Line) -> Bool {
  match line.keyword {
    :spread => page.half is none
      and later.half is some(half)
      and gives_half(line.words, half)
      and later == Page { ..page, half }
    :surprise => page.surprise is none
      and later.surprise is some(title)
      and gives_title(line.words, 0, title)
      and later == Page { ..page, surprise: title }
    else => later.boxes.last() is some(box)
      and box.line == line.number
      and gives_box(line.words, box)
      and later.boxes == page.boxes + [box]
      and later == Page { ..page, boxes: later.boxes }
  }
}

// What one line does to the pages, where `chapter` is the one that's in force.
spec fn adds_line(pages: [Page], later: [Page], line: Line, chapter: Chapter?) -> Bool {
  if starts_page(line.keyword) {
    later.size == pages.size + 1
      and (every at in 0..pages.size { later[at] == pages[at] })
      and later[pages.size] == Page { line: line.number, source: later[pages.size].source }
      and match later[pages.size].source {
        :magazine(original) => line.keyword == :page
          and gives_number(line.words, original.number)
          and chapter == original.chapter
        :insert(title) => line.keyword == :insert and gives_title(line.words, 0, title)
        :blank => line.keyword == :blank and line.words.is_empty()
        :kept_blank => line.keyword == :blank and line.words.size == 1 and line.words[0] == "keep"
      }
  } else if is_mark(line.keyword) {
    later.size == pages.size > 0
      and (every at in 0..pages.size - 1 { later[at] == pages[at] })
      and adds_mark(pages[pages.size - 1], later[pages.size - 1], line)
  } else {
    later == pages
  }
}

proof fn no_marks_beyond_the_last_page(written: [List<Str>], count: Int, number: Int) {
  require number > pages_in(written, count)
  claim every mark: Keyword { marks_in(written, count, number, mark) == 0 }
}

proof fn one_more_line(
  pages: [Page],
  later: [Page],
  written: [List<Str>],
  index: Int,
  line: Line,
  chapter: Chapter?,
) {
  require 0 <= index < written.size, line.number == index + 1
  require keyword_of(written[index]) == line.keyword, written[index][1..] == line.words
  require if chapter is some(in_force) { is_latest_chapter(written, index, in_force) }
  require has_written_pages(pages, written, index), adds_line(pages, later, line, chapter)
  claim has_written_pages(later, written, index + 1)

  no_marks_beyond_the_last_page(written, index, pages.size + 1)
  prove every done in 0..index { keeps_line(later, written, done) }
}

// Whether the draft has a value for this keyword, and it's the one that `values` give.
spec fn holds_figure(draft: Draft, figure: Keyword, values: [Str]) -> Bool {
  match figure {
    :size => draft.page_size is some((width, height)) and gives_size(values, width, height)
    :bleed => draft.bleed is some(margin) and gives_margin(values, margin)
    :safety => draft.safety is some(margin) and gives_margin(values, margin)
    :gutter => draft.gutter is some(margin) and gives_margin(values, margin)
    else => draft.multiple is some(number) and gives_number(values, number)
  }
}

spec fn lacks_figure(draft: Draft, figure: Keyword) -> Bool {
  match figure {
    :size => draft.page_size is none
    :bleed => draft.bleed is none
    :safety => draft.safety is none
    :gutter => draft.gutter is none
    else => draft.multiple is none
  }
}

// The draft has this figure as the first `count` lines give it, if they do.
spec fn tracks(draft: Draft, written: [List<Str>], count: Int, figure: Keyword) -> Bool {
  if lacks_figure(draft, figure) { return lines_with(written, count, figure) == 0 }
  lines_with(written, count, figure) == 1
    and holds_figure(draft, figure, latest(written, count, figure))
}
