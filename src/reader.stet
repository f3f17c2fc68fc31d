// Reads the text of a plan. README.md describes the format.
part meaning, proofs/reader

import unicode
import ./binding { Side }
import ./invisible
import ./paper { Length, Margin, Millimeters, Paper, Position, Rectangle, max_length }
import ./plan {
  Chapter, Half, LetteringBox, Original, Page, Plan, Positive, Source, has_each_half_once,
}

// `line` is none if the mistake is something that the plan leaves out.
pub data Mistake { line: Int?, message: Text }

pub fn Mistake.describe(self) -> Text {
  message = invisible.spell_out(@message)
  if @line is some(line) { "line {line}: {message}" } else { message }
}

// Every line starts with one of these words. A refusal gives all of the forms that it can have.
table Keyword | forms: Str {
  size        | "`size WIDTH HEIGHT`"
  bleed       | "`bleed MILLIMETERS`"
  safety      | "`safety MILLIMETERS`"
  gutter      | "`gutter MILLIMETERS`"
  multiple    | "`multiple PAGES`"
  chapter     | "`chapter TITLE`"
  page        | "`page NUMBER`"
  insert      | "`insert TITLE`"
  blank       | "`blank` or `blank keep`"
  spread      | "`spread right|left NAME`"
  surprise    | "`surprise TITLE`"
  box         | "`box X Y WIDTH HEIGHT WORDS`"
}

// A line that's neither empty nor a comment. `words` are those after the keyword.
type Line { number: Int, keyword: Keyword, words: [Str] }

fn Line.mistake(self, message: Str) -> Mistake { Mistake { line: @number, message } }

// The line is quoted only if the editor can't see all that's on it.
fn Line.malformed(self) -> Mistake {
  given = "{@keyword.name} {@words.join(" ")}"
  found = if invisible.spell_out(given) == given { "" } else { ", but found `{given}`" }
  @mistake("expected {@keyword.forms}{found}")
}

fn Line.title(self) -> Text {
  if @words.is_empty() { fail @malformed() }
  @words.join(" ")
}

fn Line.whole_number(self) -> Positive {
  [word] = @words else fail @malformed()
  if word.parse_digits(10) is some(number) and number >= 1 { return number }
  fail @mistake("expected a whole number from 1 up, but found `{word}`")
}

fn Line.position(self, word: Str) -> Position {
  if Millimeters.read(word) is some(number) and Position.of(number) is some(position) {
    return position
  }

  limits = "at most 3 decimal places, and within {max_length.to_int(:down).with_commas()} of 0"
  fail @mistake("expected millimeters ({limits}), but found `{word}`")
}

fn Line.length(self, word: Str) -> Length {
  Length.of(@position(word)) else fail @mistake("a width or a height has to be more than 0")
}

fn Line.margin(self) -> Margin {
  [word] = @words else fail @malformed()
  Margin.of(@position(word)) else fail @mistake("`{@keyword.name}` can't be less than 0")
}

fn Line.page_size(self) -> (Length, Length) {
  [width, height] = @words else fail @malformed()
  (@length(width), @length(height))
}

fn Line.blank(self) -> Source {
  match @words {
    [] => :blank
    ["keep"] => :kept_blank
    else => fail @malformed()
  }
}

fn Line.box(self) -> LetteringBox {
  [x, y, width, height, _, ..] = @words else fail @malformed()
  area = Rectangle {
    x: @position(x),
    y: @position(y),
    width: @length(width),
    height: @length(height),
  }

  LetteringBox { line: @number, area, words: @words[4..].join(" ") }
}

// Halves are paired by name, and a letter such as ガ or é can be one character or two.
fn Line.half(self) -> Half {
  [word, _, ..] = @words else fail @malformed()
  side = Side.from_name(word) else fail @malformed()
  Half { spread: unicode.nfc(@words[1..].join(" ")), side }
}

// The plan as far as it has been read.
type Draft {
  page_size: (Length, Length)? = none,
  bleed: Margin? = none,
  safety: Margin? = none,
  gutter: Margin? = none,
  multiple: Positive? = none,
  chapter: Chapter? = none,
  pages: List<Page> = [],
  can_mark_last_page: Bool = false,
  lines_of_halves: Map<Half, Int> = Map(),
}
  claim has_each_half_once(@pages)
  claim if @can_mark_last_page {
    @pages.last() is some(page) and page.source is :magazine(_) | :insert(_)
  }
  claim every page in @pages {
    if page.half is some(half) { @lines_of_halves.has(half) }
  }

fn set_once<T>(edit setting: T?, take value: T, line: Line) {
  if setting is not none { fail line.mistake("`{line.keyword.name}` is given twice") }
  setting = value
}

fn missing(keyword: Keyword) -> Mistake {
  Mistake { line: none, message: "the plan needs a line {keyword.forms}" }
}

fn Draft.add_page(edit self, line: Line, take source: Source) {
  @can_mark_last_page = source is :magazine(_) | :insert(_)
  @pages.push(Page { line: line.number, source })
}

// Returns the page that a mark on this line belongs to.
fn Draft.marked_page(self, line: Line) -> edit Page fails Mistake {
  if not @can_mark_last_page {
    fail line.mistake("`{line.keyword.name}` has to follow the `page` or `insert` that it's on")
  }

  @pages.last() else panic("a page was added")
}

fn Draft.add_half(edit self, line: Line) {
  half = line.half()
  if @lines_of_halves.get(half) is some(earlier) {
    fail line.mistake("the {half.side.name} half of `{half.spread}` is already on line {earlier}")
  }

  @lines_of_halves[half] = line.number
  edit page = @marked_page(line)
  set_once(edit page.half, half, line)
}

fn Draft.add(edit self, line: Line) {
  claim if succeeds { adds_line(old @pages, @pages, line, old @chapter) }

  match line.keyword {
    :size => set_once(edit @page_size, line.page_size(), line)
    :bleed => set_once(edit @bleed, line.margin(), line)
    :safety => set_once(edit @safety, line.margin(), line)
    :gutter => set_once(edit @gutter, line.margin(), line)
    :multiple => set_once(edit @multiple, line.whole_number(), line)
    :chapter => {
      @chapter = Chapter { line: line.number, title: Frozen.of(line.title()) }
      @can_mark_last_page = false
    }
    :page => {
      chapter = @chapter else fail line.mistake("a `chapter` line has to come before its pages")
      @add_page(line, :magazine(Original { chapter, number: line.whole_number() }))
    }
    :insert => @add_page(line, :insert(line.title()))
    :blank => @add_page(line, line.blank())
    :spread => @add_half(line)
    :surprise => set_once(edit @marked_page(line).surprise, line.title(), line)
    :box => @marked_page(line).boxes.push(line.box())
  }
}

// No measurement has a default, since a forgotten one would let lost lettering pass.
fn Draft.paper(self) -> Paper {
  (width, height) = @page_size else fail missing(:size)
  bleed = @bleed else fail missing(:bleed)
  safety = @safety else fail missing(:safety)
  gutter = @gutter else fail missing(:gutter)
  measured = Paper { width, height, bleed, safety, gutter }
  if not measured.has_readable_area() {
    fail Mistake { line: none, message: "`gutter` and `safety` leave none of the page to read" }
  }

  measured
}

fn Draft.finish(take self) -> Plan {
  multiple = @multiple else fail missing(:multiple)
  if @pages.is_empty() {
    fail Mistake { line: none, message: "the plan has no pages" }
  }

  Plan { paper: @paper(), multiple, pages: @pages }
}

// An editor may show any of these as the end of a line, but `lines` doesn't split there.
fn is_other_line_break(char: Char) -> Bool {
  char is '\r' | '\u{b}' | '\u{c}' | '\u{85}' | '\u{2028}' | '\u{2029}'
}

// What follows such a break would be taken as more of a title or a comment, and go unchecked.
fn hides_a_line(line: Str) -> Bool {
  unicode.trim(line).chars.any(char => is_other_line_break(char))
}

pub fn is_page_or_mark(line: Str) -> Bool {
  first = unicode.words(line).first() else return false
  Keyword.from_name(first) is some(:page | :insert | :blank | :spread | :surprise | :box)
}

pub fn read_plan(text: Str) -> Plan {
  claim if succeeds { has_each_half_once(result.pages) }

  spec written = text.lines().map(line => unicode.words(line))
  claim if succeeds { has_written_pages(result.pages, written, written.size) }
  claim if succeeds { has_written_figures(result, written) }

  var draft = Draft {}
  for index, line in text.lines() {
    invariant has_written_pages(draft.pages, written, index)
    invariant tracks(draft, written, index, :size)
    invariant tracks(draft, written, index, :bleed)
    invariant tracks(draft, written, index, :safety)
    invariant tracks(draft, written, index, :gutter)
    invariant tracks(draft, written, index, :multiple)
    invariant if draft.chapter is some(chapter) { is_latest_chapter(written, index, chapter) }

    number = index + 1
    if hides_a_line(line) {
      fail Mistake { line: number, message: "this line has a line break that isn't LF or CR LF" }
    }

    words = unicode.words(line)
    first = words.first() else continue
    if first.starts_with("#") { continue }
    keyword = Keyword.from_name(first) else {
      known = Keyword.all.map(keyword => keyword.name).join(", ")
      fail Mistake { line: number, message: "`{first}` isn't one of: {known}" }
    }

    parsed = Line { number, keyword, words: words[1..] }
    spec earlier = draft
    draft.add(parsed)
    proof one_more_line(earlier.pages, draft.pages, written, index, parsed, earlier.chapter)
  }

  draft.finish()
}
