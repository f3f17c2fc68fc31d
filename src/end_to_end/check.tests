// What a check reports: the page count, spreads, surprises, lettering and displaced pages.
import server/scenarios { run_command, write_file }
import /src/main { with_tool }
import /src/samples { book, left_half, lighthouse, right_half }
import ./tool { check, faulted, one_fault, passed }

test "one inserted sketch is behind all four faults of the example" with scenarios {
  with_tool(() => {
    write_file("lighthouse.plan", lighthouse())
    expect run_command("lighthouse.plan") == faulted([
      "Split spreads",
      `  "The wave": a page turn comes between its halves. `
        + "The right is on page 5 (line 17) and the left on page 6 (line 19).",
      "",
      "Spoiled surprises",
      `  "The keeper is her father" is on page 7 (line 22), in view while page 6 is read.`,
      "",
      "Lost lettering",
      `  "Hold on!" on page 6 (line 21) runs 7 mm into the spine.`,
      "",
      "Page count",
      "  9 isn't a multiple of 8. Add 7 at the end, or take out 1.",
      "",
      "Displaced pages",
      "  Pages 5 to 8 have changed sides. "
        + "The earliest insertion behind this is page 4 (line 14): Character sketch.",
      "",
      "4 faults in 9 pages.",
    ])

    mended = lighthouse().replace("insert Character sketch", "")
    expect check(mended) == passed(["No faults in 8 pages."])
  })
}

test "a report lists each kind of fault in turn, and names the first of two insertions"
    with scenarios {
  front = "insert Title\ninsert Sketch\nchapter One"
  duel = "page 10\nspread right Duel\npage 11\nspread left Duel\nbox 7.5 4 20 20 Now!"
  with_tool(() => {
    expect check(book([front, duel, "page 12", "surprise Unmasked"], multiple: 4)) == faulted([
      "Split spreads",
      `  "Duel": a page turn comes between its halves. `
        + "The right is on page 3 (line 9) and the left on page 4 (line 11).",
      "",
      "Spoiled surprises",
      `  "Unmasked" is on page 5 (line 14), in view while page 4 is read.`,
      "",
      "Lost lettering",
      `  "Now!" on page 4 (line 13) runs 4.5 mm into the spine and 2 mm into the top trim.`,
      "",
      "Page count",
      "  5 isn't a multiple of 4. Add 3 at the end, or take out 1.",
      "",
      "Displaced pages",
      "  Pages 3 to 5 have changed sides. "
        + "The earliest insertion behind this is page 1 (line 6): Title.",
      "",
      "4 faults in 5 pages.",
    ])
  })
}

test "every kind of page counts toward the printer's multiple" with scenarios {
  pages: List<Str> = ["insert Title", "chapter One", "page 2", "page 3", "blank"]
  with_tool(() => {
    expect check(book(pages, multiple: 4)) == passed(["No faults in 4 pages."])
    expect check(book(pages + ["blank"], multiple: 4)) == faulted([
      "Page count",
      "  5 isn't a multiple of 4. Add 3 at the end, or take out 1.",
      "",
      "1 fault in 5 pages.",
    ])

    expect check(book(pages, multiple: 16)) == faulted([
      "Page count",
      "  4 isn't a multiple of 16. Add 12 at the end.",
      "",
      "1 fault in 4 pages.",
    ])
  })
}

test "a spread passes with its halves facing, right then left" with scenarios {
  with_tool(() => {
    expect check(book(["blank", right_half, left_half])) == passed(["No faults in 3 pages."])
  })
}

test "a spread fails if it's split, reversed or incomplete" with scenarios {
  with_tool(() => {
    expect check(book([right_half, left_half])) == one_fault(
      "Split spreads",
      `"Storm": a page turn comes between its halves. `
        + "The right is on page 1 (line 6) and the left on page 2 (line 8).",
      pages: 2,
    )

    expect check(book(["blank", left_half, right_half])) == one_fault(
      "Split spreads",
      `"Storm": the left half is read first. `
        + "The right is on page 3 (line 9) and the left on page 2 (line 7).",
      pages: 3,
    )

    // Each half is on its own side here, but in a different opening.
    expect check(book(["blank", right_half, "blank", "blank", left_half])) == one_fault(
      "Split spreads",
      `"Storm": its halves have 2 pages between them. `
        + "The right is on page 2 (line 7) and the left on page 5 (line 11).",
      pages: 5,
    )

    expect check(book(["blank", right_half, "insert L", "spread left Calm"])) == faulted([
      "Split spreads",
      `  "Storm": the left half is missing. The right is on page 2 (line 7).`,
      `  "Calm": the right half is missing. The left is on page 3 (line 9).`,
      "",
      "2 faults in 3 pages.",
    ])
  })
}

// Unicode defines each pair as the same text, and an editor shows no difference.
const same_names: List<(Str, Str)> = [
  ("\u{30ac}", "\u{30ab}\u{3099}"),        // ガ
  ("\u{d30c}", "\u{1111}\u{1161}"),        // 파
  ("La mar\u{e9}e", "La mare\u{301}e"),    // é
  ("e\u{323}\u{302}", "e\u{302}\u{323}"),  // ệ
]

test "a spread's name is the same however its accents are encoded" with scenarios {
  (name, respelled) = each(same_names)
  pages = "blank\ninsert R\nspread right {name}\ninsert L"
  with_tool(() => {
    expect check(book([pages, "spread left {respelled}"])) == passed(["No faults in 3 pages."])
    expect check(book([pages, "spread right {respelled}"])).stderr
      .ends_with("is already on line 8\n")
  })
}

test "split spreads are listed in reading order, under their composed names" with scenarios {
  map = "insert West\nspread left Map\ninsert East\nspread right Map"
  tide = "insert Ebb\nspread right La mar\u{e9}e\nblank\nblank keep\n"
    + "insert Flow\nspread left La mare\u{301}e"
  with_tool(() => {
    expect check(book(["insert Title", "surprise Cold open", map, tide])) == faulted([
      "Split spreads",
      `  "Map": the left half is read first. `
        + "The right is on page 3 (line 10) and the left on page 2 (line 8).",
      "  \"La mar\u{e9}e\": its halves have 2 pages between them. "
        + "The right is on page 4 (line 12) and the left on page 7 (line 16).",
      "",
      "Spoiled surprises",
      `  "Cold open" is on page 1 (line 6), before any turn.`,
      "",
      "3 faults in 7 pages.",
    ])
  })
}

test "an accent or a capital makes another name" with scenarios {
  (name, other) = each(("カ", "ガ"), ("Wave", "wave"))
  with_tool(() => {
    expect check(book([
      "blank",
      "insert R\nspread right {name}",
      "insert L\nspread left {other}",
    ])).stdout.ends_with("2 faults in 3 pages.\n")
  })
}

test "a surprise passes only on the first page after a turn" with scenarios {
  reveal_page = "insert Unmasked\nsurprise It was Aki"
  with_tool(() => {
    expect check(book(["blank", reveal_page])) == passed(["No faults in 2 pages."])
    expect check(book([reveal_page]))
      == one_fault("Spoiled surprises", `"It was Aki" is on page 1 (line 6), before any turn.`, 1)
    expect check(book(["blank", "blank", reveal_page])) == one_fault(
      "Spoiled surprises",
      `"It was Aki" is on page 3 (line 8), in view while page 2 is read.`,
      pages: 3,
    )
  })
}

test "a spread is a surprise by its right half, and not by its left" with scenarios {
  with_tool(() => {
    expect check(book(["blank", right_half, "surprise Wave", left_half])).exit_code == 0
    expect check(book(["blank", right_half, left_half, "surprise Wave"])).exit_code == 1
  })
}

test "lettering that was safe is lost when its page changes sides" with scenarios {
  page = "insert Talk\nbox 6.5 50 20 30 Wait!\nbox 50 50 20 30 Why?"
  with_tool(() => {
    expect check(book([page])) == passed(["No faults in 1 page."])
    expect check(book(["blank", page]))
      == one_fault("Lost lettering", `"Wait!" on page 2 (line 8) runs 5.5 mm into the spine.`, 2)
  })
}

test "a box is one fault, however many edges it crosses" with scenarios {
  with_tool(() => {
    expect check(book(["insert Blast", "box 0 0 118 180 BOOM"])) == one_fault(
      "Lost lettering",
      `"BOOM" on page 1 (line 7) runs 12 mm into the spine and 6 mm into the outer trim `
        + "and 6 mm into the top trim and 6 mm into the bottom trim.",
      pages: 1,
    )
  })
}

test "lettering may fill all that can be read of a page, even a displaced one" with scenarios {
  one = "chapter One\npage 20\nbox 6 6 100 168 Fills a left page"
  two = "chapter Two\npage 30\nbox 12 6 100 168 Fills a right page\npage 32\npage 33"
  with_tool(() => {
    expect run_command("-", input: book([one, two])) == passed([
      "Displaced pages",
      "  Page 1 has changed sides. No insertion is behind this: "
        + "page 1 (line 7) opens the book, but was a right-hand page in the magazine.",
      "  Pages 3 to 4 have changed sides. No insertion is behind this: "
        + "page 3 (line 12) and the page before it were both right-hand pages in the magazine.",
      "",
      "No faults in 4 pages.",
    ])
  })
}

test "displaced pages are explained, but aren't faults" with scenarios {
  pages: List<Str> = ["chapter One", "page 40", "insert Sketch", "page 41", "blank", "page 42"]
  with_tool(() => {
    expect check(book(pages + ["page 43", "blank", "page 44", "page 46"])) == passed([
      "Displaced pages",
      "  Page 1 has changed sides. No insertion is behind this: "
        + "page 1 (line 7) opens the book, but was a right-hand page in the magazine.",
      "  Pages 5 to 6 have changed sides. "
        + "The earliest insertion behind this is page 4 (line 10): blank.",
      "  Page 9 has changed sides. No insertion is behind this: "
        + "page 9 (line 15) and the page before it were both right-hand pages in the magazine.",
      "",
      "No faults in 9 pages.",
    ])
  })
}

test "`blank keep` is checked and shown as a blank" with scenarios {
  with_tool(() => {
    expect check(book(["blank keep", "chapter One", "page 5"], multiple: 2)) == passed([
      "Displaced pages",
      "  Page 2 has changed sides. The earliest insertion behind this is page 1 (line 6): blank.",
      "",
      "No faults in 2 pages.",
    ])
  })
}
