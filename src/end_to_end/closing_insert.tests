// Where --repair puts the padding at the end of a book, with a closing insert or without one.
import server/scenarios
import /src/main { with_tool }
import /src/samples { book }
import ./tool { repair, repaired }

test "--repair puts the padding between an afterword and a colophon" with scenarios {
  start = "insert Title page\nchapter One\npage 40\npage 41\ninsert Afterword\n"
    + "  box 40 40 20 20 Thank you!"
  end = "\n# back matter\ninsert Colophon"
  with_tool(() => {
    expect repair(book([start, end], multiple: 8))
      == repaired(book([start, "blank", "blank", "blank", end], multiple: 8), [
        "Added 3 blanks before Colophon (line 14).",
        "No faults in 8 pages.",
      ])
  })
}

test "--repair pads a closing story of several inserts before its last page" with scenarios {
  start = "insert Title\nchapter A\npage 2\npage 3\ninsert Bonus 1\ninsert Bonus 2"
  with_tool(() => {
    expect repair(book([start, "insert Bonus 3"], multiple: 8))
      == repaired(book([start, "blank", "blank", "insert Bonus 3"], multiple: 8), [
        "Added 2 blanks before Bonus 3 (line 12).",
        "No faults in 8 pages.",
      ])
  })
}

test "--repair moves the blanks after a closing insert, and tells of two changes" with scenarios {
  story = "page 10\n  surprise Ghost\npage 11"
  given = book(["chapter One", story, "insert Colophon"], multiple: 8) + "blank\n".repeat(5)
  best = book(["chapter One", "blank", story, "blank\n".repeat(4) + "insert Colophon"], multiple: 8)
  with_tool(() => {
    expect repair(given) == repaired(best, [
      "Added 1 blank before One, magazine page 10 (line 7).",
      "Added 4 blanks before Colophon (line 10).",
      "Took out 5 blanks at the end.",
      "No faults in 8 pages.",
    ])
  })
}

test "--repair leaves one blank after a closing insert that has to be on the left" with scenarios {
  story = "insert Title\nchapter A\npage 2\npage 3"
  (name, ending, padding) = each(
    ("Colophon", "box 8 30 20 10 Printed in Japan", 11),
    ("Map, east", "spread right Map\ninsert Map, west\nspread left Map", 10),
  )

  best = book([story, "blank\n".repeat(padding) + "insert {name}", ending, "blank"], multiple: 16)
  with_tool(() => {
    expect repair(book([story, "insert {name}", ending], multiple: 16)) == repaired(best, [
      "Added {padding} blanks before {name} (line 10).",
      "Added 1 blank at the end.",
      "No faults in 16 pages.",
    ])
  })
}

test "--repair leaves the blanks after a closing insert in a plan with no faults" with scenarios {
  plan = book(["chapter One", "page 11", "insert Colophon", "blank", "blank"], multiple: 4)
  with_tool(() => {
    expect repair(plan) == repaired(plan, ["No faults in 4 pages."])
  })
}

test "--repair pads the end if a kept blank follows the colophon" with scenarios {
  plan = book(["chapter One", "page 11", "page 12", "insert Colophon", "blank keep"], multiple: 8)
  with_tool(() => {
    expect repair(plan) == repaired(plan + "blank\n".repeat(4), [
      "Added 4 blanks at the end.",
      "No faults in 8 pages.",
    ])
  })
}

test "--repair pads the end if a magazine page follows the last insert" with scenarios {
  one = "insert Title page\nchapter One\npage 20\npage 21\ninsert Sketch"
  plan = book([one, "chapter Two", "page 31", "blank"], multiple: 4)
  with_tool(() => {
    expect repair(plan)
      == repaired(plan + "blank\nblank\n", ["Added 2 blanks at the end.", "No faults in 8 pages."])
  })
}

test "--repair puts a closing insert last, though it can mend no fault" with scenarios {
  story = "chapter One\npage 11\n  box 40 0 20 20 Too high\npage 12"
  with_tool(() => {
    expect repair(book([story, "insert Colophon", "blank"], multiple: 4)) == repaired(
      book([story, "blank", "insert Colophon"], multiple: 4),
      [
        "Added 1 blank before Colophon (line 10).",
        "Took out 1 blank at the end.",
        "1 fault in 4 pages.",
      ],
      exit_code: 1,
    )
  })
}

test "--repair leaves a blank before the afterword, and moves one that has no line ending"
    with scenarios {
  start = "insert Title page\nchapter One\npage 20\n  spread right Duel\npage 21\n"
    + "  spread left Duel\nblank\ninsert Afterword"
  given = book([start, "insert Colophon"], multiple: 4).replace("\n", "\r\n") + "blank"
  best = book([start, "blank", "blank", "insert Colophon"], multiple: 4).replace("\n", "\r\n")
  with_tool(() => {
    expect repair(given) == repaired(best, [
      "Added 2 blanks before Colophon (line 14).",
      "Took out 1 blank at the end.",
      "No faults in 8 pages.",
    ])
  })
}
