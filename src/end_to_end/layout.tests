// The table of facing pages that --layout adds.
import server/scenarios { run_command, write_file }
import /src/main { with_tool }
import /src/samples { book, lighthouse }
import ./tool { passed }

test "--layout shows the pages as they lie in the open book" with scenarios {
  plan = book(["insert Title", "chapter One", "page 40", "page 41", "blank"], multiple: 4)
  with_tool(() => {
    expect run_command("--layout", input: plan) == passed([
      "                 Left     |     Right",
      "                Title  1  |     (front cover)",
      "One, magazine page 41  3  |  2  One, magazine page 40",
      "         (back cover)     |  4  blank",
      "",
      "No faults in 4 pages.",
    ])
  })
}

test "--layout goes on to the last page, and names each page's own chapter" with scenarios {
  with_tool(() => {
    write_file("lighthouse.plan", lighthouse())
    expect run_command("--layout lighthouse.plan").stdout.lines()[..7] == [
      "                        Left     |     Right",
      "                  Title page  1  |     (front cover)",
      "The Keeper, magazine page 41  3  |  2  The Keeper, magazine page 40",
      "The Storm, magazine page 112  5  |  4  Character sketch",
      "The Storm, magazine page 114  7  |  6  The Storm, magazine page 113",
      "                       blank  9  |  8  The Storm, magazine page 115",
      "",
    ]
  })
}

test "--layout shows a kept blank as a blank, and a colophon facing the back cover" with scenarios {
  one = "insert Title\nchapter One\npage 40\npage 41\nblank keep"
  with_tool(() => {
    write_file("book.plan", book([one, "chapter Two", "page 7", "insert Colophon"], multiple: 2))
    expect run_command("--layout book.plan") == passed([
      "                 Left     |     Right",
      "                Title  1  |     (front cover)",
      "One, magazine page 41  3  |  2  One, magazine page 40",
      " Two, magazine page 7  5  |  4  blank",
      "         (back cover)     |  6  Colophon",
      "",
      "No faults in 6 pages.",
    ])
  })
}
