import sim

const b6 = "size 128 182\nbleed 3\nsafety 2\ngutter 9.5"

// Returns the line and the message with which a plan is refused.
fn refusal(text: Str) -> Text {
  _ = read_plan(text) catch mistake { return mistake.describe() }
  "accepted"
}

test "pages are read in order, with their lines" {
  plan =
    read_plan("# A note\nmultiple 8\n\ninsert Title page\nchapter Issue #3\n  page 41\nblank\n{b6}")
  expect plan.multiple == 8
  expect plan.pages == [
    Page { line: 4, source: :insert("Title page") },
    Page {
      line: 6,
      source: :magazine(Original {
        chapter: Chapter { line: 5, title: Frozen.of(Text("Issue #3")) },
        number: 41,
      }),
    },
    Page { line: 7, source: :blank },
  ]
}

test "a page belongs to the latest chapter, even across insertions" {
  pages = "chapter A\npage 1\nchapter Empty\nchapter B\npage 1\ninsert X\npage 2\nchapter A\npage 9"
  expect read_plan("{pages}\nmultiple 1\n{b6}").pages.map(page => page.source.describe())
    == ["A, magazine page 1", "B, magazine page 1", "X", "B, magazine page 2", "A, magazine page 9"]
}

test "a chapter's title isn't copied for each of its pages" {
  text = "{b6}\nmultiple 1\nchapter {"x".repeat(100_000)}\n{"page 1\n".repeat(200)}"
  expect sim.bytes_allocated(() => { _ = read_plan(text) }) < 20 * text.size
}

test "a byte-order mark, CR LF, tabs and ideographic spaces are accepted" {
  plan = read_plan("\u{feff}multiple\t8\r\n\u{3000}insert\u{3000}目次\r\n{b6}")
  expect plan.pages == [Page { line: 2, source: :insert("目次") }]
}

const other_line_breaks: List<Str> = ["\r", "\u{b}", "\u{c}", "\u{85}", "\u{2028}", "\u{2029}"]

test "a mark can't hide behind a line break of another kind" {
  before = each("insert B", "# A note", "box 50 50 9 9 Hi")
  expect refusal("insert A\n{before}{each(other_line_breaks)}surprise X\nmultiple 1\n{b6}")
    == "line 2: this line has a line break that isn't LF or CR LF"
}

test "such a break is found however far along its line it is" (length: u16) {
  expect refusal("insert A\n#{"x".repeat(length)}{sim.one_of(other_line_breaks)}surprise X")
    == "line 2: this line has a line break that isn't LF or CR LF"
}

test "such a break is only space at either end of a line, where it hides nothing" {
  space = each(other_line_breaks)
  plan = read_plan("{space}insert A{space}\r\n{space}\nmultiple 1\n{b6}")
  expect plan.pages == [Page { line: 1, source: :insert("A") }]
}

test "a line that can't be understood is refused" {
  expect refusal("blank\npgae 3").starts_with("line 2: `pgae` isn't one of: ")
  expect refusal("insert") == "line 1: expected `insert TITLE`"
  expect refusal("chapter") == "line 1: expected `chapter TITLE`"
  expect refusal("page 3") == "line 1: a `chapter` line has to come before its pages"
  expect refusal("chapter A\npage 3 4") == "line 2: expected `page NUMBER`"
  expect refusal("multiple 8\nmultiple 8") == "line 2: `multiple` is given twice"

  word = each("0", "-8", "1.5", "3-4", "99999999999999999999")
  expect refusal("multiple {word}")
    == "line 1: expected a whole number from 1 up, but found `{word}`"
}

test "a mistyped blank is told of both kinds" {
  expect refusal("blank {each("2", "Keep", "kep", "keep it", "keep # why")}")
    == "line 1: expected `blank` or `blank keep`"
}

test "a plan that leaves something out is refused" {
  expect refusal("blank") == "the plan needs a line `multiple PAGES`"
  expect refusal("multiple 8") == "the plan has no pages"
}

test "a mark needs a page to be on" {
  before = each("", "blank", "blank keep", "insert A\nblank", "insert A\nchapter B")
  expect refusal("{before}\nspread left X")
    .ends_with(": `spread` has to follow the `page` or `insert` that it's on")
}

test "a half has a side and a name, and is on just one page" {
  expect refusal("insert A\n{each("spread", "spread left", "spread up X")}")
    == "line 2: expected `spread right|left NAME`"
  expect refusal("insert A\nspread left X\nspread right X") == "line 3: `spread` is given twice"
  expect refusal("insert A\nspread left X\ninsert B\nspread left X")
    == "line 4: the left half of `X` is already on line 2"
}

test "a line that only looks well formed is quoted" {
  expect refusal("blank \u{200b}")
    == "line 1: expected `blank` or `blank keep`, but found `blank <U+200B>`"
  expect refusal("insert A\nspread left\u{3164} X")
    == "line 2: expected `spread right|left NAME`, but found `spread left<U+3164> X`"
}

test "a surprise has a title, and a page has at most one" {
  expect refusal("insert A\nsurprise") == "line 2: expected `surprise TITLE`"
  expect refusal("insert A\nsurprise X\nsurprise Y") == "line 3: `surprise` is given twice"
  expect refusal("blank\nsurprise X").starts_with("line 2: `surprise` has to follow")
}

test "measurements and boxes are read exactly" {
  plan = read_plan("{b6}\nmultiple 1\ninsert A\nbox -1.5 2 3.125 4 Look  out!")
  expect plan.paper == Paper { width: 128, height: 182, bleed: 3, safety: 2, gutter: 9.5 }

  area = Rectangle { x: -1.5, y: 2, width: 3.125, height: 4 }
  expect plan.pages[0].boxes == [LetteringBox { line: 7, area, words: "Look out!" }]
}

test "a measurement that makes no sense is refused" {
  expect refusal("size 128") == "line 1: expected `size WIDTH HEIGHT`"
  expect refusal("bleed 3 mm") == "line 1: expected `bleed MILLIMETERS`"
  expect refusal("gutter -1") == "line 1: `gutter` can't be less than 0"
  expect refusal("size 128 0") == "line 1: a width or a height has to be more than 0"
  expect refusal("insert A\nbox 1 2 -3 4 Hi") == "line 2: a width or a height has to be more than 0"
  expect refusal("insert A\nbox 1 2 3 4") == "line 2: expected `box X Y WIDTH HEIGHT WORDS`"
  expect refusal("blank\nbox 1 2 3 4 Hi").starts_with("line 2: `box` has to follow")
  expect refusal("multiple 1\nblank\n{b6.replace("9.5", "126")}")
    == "`gutter` and `safety` leave none of the page to read"

  word = each("3mm", "1,5", "0.0001", "1000000.001", "-1e30", "NaN")
  expect refusal("bleed {word}")
    == "line 1: expected millimeters "
      + "(at most 3 decimal places, and within 1,000,000 of 0), but found `{word}`"
}

test "each measurement is given exactly once" {
  line = b6.lines()[each(0..4)]
  keyword = line.cut(' ').0
  expect refusal("{b6}\n{line}") == "line 5: `{keyword}` is given twice"
  expect refusal("multiple 1\nblank\n{b6.replace(line, "")}")
    .starts_with("the plan needs a line `{keyword} ")
}

test "measurements at their limits are accepted" {
  expect refusal("multiple 1\ninsert A\nbox -1000000 1000000 0.001 1000000 Far\n{b6}") == "accepted"
  expect refusal("multiple 1\nblank\nsize 0.001 0.001\nbleed 0\nsafety 0\ngutter 0") == "accepted"
  expect refusal("multiple 1\nblank\nsize 12.001 4.001\nbleed 3\nsafety 2\ngutter 10") == "accepted"
}

// The claims say what an accepted plan holds, and a reader that refused everything would keep them.
// So these tests write out generated plans, which have to be accepted.

// Some titles look like other parts of the format.
table Title | words: Str {
  plain     | "The wave"
  keyword   | "page 3"
  comment   | "# left"
  kanji     | "第一話"
}

data Sheet {
  title: Title,
  magazine_page: Positive?,
  half: Side?,
  is_surprise: Bool,
  areas: List<Rectangle>,
}

type Step = sheet(Sheet) | blank | kept_blank | aside

// Returns the lines of a plan, and the pages that they stand for.
fn write_plan(steps: [Step]) -> (List<Text>, List<Page>) {
  var lines: List<Text> = ["multiple 8", "blank"]
  var pages: List<Page> = [Page { line: 2, source: :blank }]
  for step in steps {
    match step {
      :sheet(sheet) => pages.push(write_sheet(edit lines, sheet))
      :blank => {
        lines.push("blank")
        pages.push(Page { line: lines.size, source: :blank })
      }
      :kept_blank => {
        lines.push("blank keep")
        pages.push(Page { line: lines.size, source: :kept_blank })
      }
      :aside => lines.append(["", " \t#insert Cut"])
    }
  }

  (lines + b6.lines().map(line => Text(line)), pages)
}

fn write_sheet(edit lines: List<Text>, sheet: Sheet) -> Page {
  title = sheet.title.words
  var source = Source.insert(title)
  if sheet.magazine_page is some(number) {
    lines.append(["chapter {title}", "page {number}"])
    chapter = Chapter { line: lines.size - 1, title: Frozen.of(Text(title)) }
    source = :magazine(Original { chapter, number })
  } else {
    lines.push("insert {title}")
  }

  var page = Page { line: lines.size, source }
  if sheet.half is some(side) {
    lines.push("  spread {side.name} {title} {page.line}")
    page.half = Half { spread: "{title} {page.line}", side }
  }

  if sheet.is_surprise {
    lines.append(["# A comment doesn't end a page.", "  surprise {title}"])
    page.surprise = title
  }

  for area in sheet.areas {
    lines.push("  box {area.x} {area.y} {area.width} {area.height} {title}")
    page.boxes.push(LetteringBox { line: lines.size, area, words: title })
  }

  page
}

test "a well-formed plan is accepted, and reads back as it was written" (steps: List<Step>) {
  (lines, pages) = write_plan(steps)
  expect read_plan(lines.join("\n")).pages == pages
}

test "a printer's figures are accepted whenever they leave something to read" (paper: Paper) {
  text = "multiple 1\nblank\nsize {paper.width} {paper.height}\n"
    + "bleed {paper.bleed}\nsafety {paper.safety}\ngutter {paper.gutter}"
  across = paper.width - paper.gutter - paper.safety
  down = paper.height - paper.safety - paper.safety
  if across > 0 and down > 0 {
    expect read_plan(text).paper == paper
  } else {
    expect refusal(text) == "`gutter` and `safety` leave none of the page to read"
  }
}

test "a bad line is refused wherever it is, and before any later one" (steps: List<Step>) {
  (lines, _) = write_plan(steps)
  at = Sim.below(lines.size + 1)
  bad_line = sim.one_of(["Page 3", "page three", "spread X", "box 1 2 3 Hi", "surprise"])
  text = "{(lines[..at] + [Text(bad_line)] + lines[at..]).join("\n")}\npgae 4"
  expect refusal(text).starts_with("line {at + 1}: ")
}

// A form's word in capitals stands for one word, or at its end for the rest of the line.
fn has_form(line: Str, form: Str) -> Bool {
  (words, parts) = (line.words().list(), form.words().list())
  for at, part in parts {
    word = words.get(at) else return false
    if part != part.upper_ascii() and not part.split('|').has(word) { return false }
  }

  last = parts[parts.size - 1]
  words.size == parts.size or last == last.upper_ascii()
}

test "the advice for a mistyped line has a form for what was meant" (steps: List<Step>) {
  (lines, _) = write_plan(steps)
  at = Sim.below(lines.size)
  words = lines[at].words().list()
  for count in 1..=words.size {
    for slip in ["", "x", " # why"] {
      message = refusal("{lines[..at].join("\n")}\n{words[..count].join(" ")}{slip}")
      if not message.contains(": expected `") { continue }
      expect message.split('`')
        .any(form => form.starts_with(words[0]) and has_form(lines[at], form))
    }
  }
}
