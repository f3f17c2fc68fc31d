// What --repair prints and tells, and the plans that it refuses.
import server/scenarios { run_command, write_file }
import /src/main { with_tool }
import /src/samples { book, left_half, lighthouse, right_half }
import ./tool { check, faulted, refused, repair, repaired, unmendable }

test "--repair mends all four faults of the example, as README.md shows" with scenarios {
  plan = lighthouse()
  best = plan.replace("sketch\n", "sketch\nblank\n") + "blank\n".repeat(6)
  with_tool(() => {
    expect repair(plan) == repaired(best, [
      "Added 1 blank before The Storm, magazine page 112 (line 17).",
      "Added 6 blanks at the end.",
      "No faults in 16 pages.",
    ])
  })
}

test "--repair moves a blank to where it mends a spread and a surprise" with scenarios {
  one = "insert Title page\nchapter One\npage 40\npage 41\ninsert Sketch\n  box 40 40 20 20 Thanks!"
  two = "\n# second week\nchapter Two\npage 112\n  spread right Wave\npage 113\n"
    + "  spread left Wave\npage 114\n  surprise Father"
  with_tool(() => {
    write_file("book.plan", book([one, two, "blank"], multiple: 4))
    expect run_command("--repair book.plan") == repaired(book([one, "blank", two], multiple: 4), [
      "Added 1 blank before Two, magazine page 112 (line 15).",
      "Took out 1 blank at the end.",
      "No faults in 8 pages.",
    ])
  })
}

test "--repair takes a blank out of a spread, and adds one where a page was dropped"
    with scenarios {
  start = "chapter One\npage 11\npage 12\n  spread right Duel"
  middle = "page 13\n  spread left Duel\npage 14"
  end = "# an advertisement was here\npage 16\n  surprise Unmasked"
  with_tool(() => {
    expect repair(book([start, "blank", middle, end], multiple: 2))
      == repaired(book([start, middle, "blank", end], multiple: 2), [
        "Took out 1 blank before One, magazine page 13 (line 11).",
        "Added 1 blank before One, magazine page 16 (line 15).",
        "No faults in 6 pages.",
      ])
  })
}

test "--repair prints the plan and exits with 1 if faults remain" with scenarios {
  pages = "page 20\n  spread right Fall\n  box 6 30 10 10 Ah\n"
    + "page 21\n  spread left Fall\n  surprise Alive"
  with_tool(() => {
    expect repair(book(["chapter One", pages])) == repaired(
      book(["chapter One", "blank", pages]),
      ["Added 1 blank before One, magazine page 20 (line 7).", "2 faults in 3 pages."],
      exit_code: 1,
    )
  })
}

test "--repair moves every page to the other side, if that saves pages" with scenarios {
  story = "chapter A\npage 2\nbox 40 0 20 20 High\npage 3\npage 4\npage 5"
  with_tool(() => {
    expect repair("\u{feff}" + book(["blank", story, "blank"], multiple: 2)) == repaired(
      "\u{feff}" + book([story], multiple: 2),
      [
        "Took out 1 blank before A, magazine page 2 (line 8).",
        "Took out 1 blank at the end.",
        "1 fault in 4 pages.",
      ],
      exit_code: 1,
    )
  })
}

test "--repair leaves a kept blank, and takes out the plain ones" with scenarios {
  (start, end) = ("insert Title page\nblank keep", "chapter One\npage 8\n  surprise Ghost")
  with_tool(() => {
    expect repair(book([start, "blank", "insert Contents", "blank", "  blank", end], multiple: 4))
      == repaired(book([start, "insert Contents", end], multiple: 4), [
        "Took out 1 blank before Contents (line 9).",
        "Took out 2 blanks before One, magazine page 8 (line 13).",
        "No faults in 4 pages.",
      ])
  })
}

test "--repair takes needless blanks out of the story, though that takes more changes"
    with scenarios {
  start = "insert Title\nchapter A\npage 2"
  with_tool(() => {
    expect repair(book([start, "blank", "blank", "page 3"], multiple: 4))
      == repaired(book([start, "page 3", "blank"], multiple: 4), [
        "Took out 2 blanks before A, magazine page 3 (line 11).",
        "Added 1 blank at the end.",
        "No faults in 4 pages.",
      ])
  })
}

test "--repair leaves a blank in the story if it's kept, or saves a surprise" with scenarios {
  start = "chapter A\npage 1\npage 2\nsurprise Ghost\nblank"
  end = "page 3\nsurprise Alive\nblank keep\npage 4\nblank"
  with_tool(() => {
    expect repair(book([start, "blank", "blank", end], multiple: 8))
      == repaired(book([start, end, "blank"], multiple: 8), [
        "Took out 2 blanks before A, magazine page 3 (line 13).",
        "Added 1 blank at the end.",
        "No faults in 8 pages.",
      ])
  })
}

test "--repair keeps CR LF and a byte-order mark" with scenarios {
  mark = each("", "\u{feff}")
  start = "insert Title page\ninsert Contents"
  end = "chapter One\npage 30\npage 31\npage 34\n  box 96 30 16 30 Run!"
  given = mark + book([start, end], multiple: 8).replace("\n", "\r\n")
  best = mark + book([start, "blank", end, "blank", "blank"], multiple: 8).replace("\n", "\r\n")
  with_tool(() => {
    expect repair(given) == repaired(best, [
      "Added 1 blank before One, magazine page 30 (line 9).",
      "Added 2 blanks at the end.",
      "No faults in 8 pages.",
    ])
  })
}

test "--repair leaves a plan with no faults as it is, though it could be shorter" with scenarios {
  plan = book(["chapter One", "page 2", "page 3", "blank", "blank"], multiple: 2).trim_end()
  with_tool(() => {
    expect repair(plan) == repaired(plan, ["No faults in 4 pages."])
  })
}

test "--repair refuses --layout, a multiple above 128 and a plan that can't be read"
    with scenarios {
  with_tool(() => {
    expect run_command("--repair --layout book.plan")
      == refused("--repair prints a plan, so it can't be used with --layout (see --help)")
    expect repair(book(List.filled(each(1, 129), "insert Title page"), multiple: 129))
      == refused("--repair takes a `multiple` of at most 128, not 129")
    expect repair(book(["insert Title page"], multiple: 128)).exit_code == 0
    expect repair(book(["insert"])) == refused("line 6: expected `insert TITLE`")
  })
}

test "--repair refuses a spread whose name is mistyped, which a check still reports"
    with scenarios {
  pages = "page 2\nspread right Wave\npage 3\nspread left Wave # redrawn"
  plan = book(["blank", "chapter A", pages, "blank"], multiple: 2)
  with_tool(() => {
    expect repair(plan) == unmendable("Wave", line: 8)
    expect check(plan) == faulted([
      "Split spreads",
      `  "Wave": the left half is missing. The right is on page 2 (line 8).`,
      `  "Wave # redrawn": the right half is missing. The left is on page 3 (line 10).`,
      "",
      "2 faults in 4 pages.",
    ])
  })
}

test "--repair names the first spread that blanks can't mend, by its first half's page"
    with scenarios {
  start = "insert Title\nchapter A"
  duel =
    "page 2\nspread right Duel\n{each("insert Sketch", "blank keep")}\npage 3\nspread left Duel"
  fall = "page 4\nspread left Fall\npage 5\nspread right Fall"
  with_tool(() => {
    expect repair(book([start, duel, fall], multiple: 4)) == unmendable("Duel", line: 8)
    expect repair(book([start, fall, duel], multiple: 4)) == unmendable("Fall", line: 8)
    expect repair(book([start, right_half, "{left_half}\n{right_half}\u{200b}"], multiple: 4))
      == unmendable("Storm<U+200B>", line: 12)
  })
}

test "--repair tells of a multiple above 128 before a spread that blanks can't mend"
    with scenarios {
  with_tool(() => {
    expect repair(book(["insert Title", "insert East", "spread right Map"], multiple: 130))
      == refused("--repair takes a `multiple` of at most 128, not 130")
  })
}
