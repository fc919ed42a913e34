// Tests how the command reads its three files, including text from spreadsheets and web pages.
import server/scenarios
import ./command { Files, refusal, success }

fn not_a_comment(word: Str) -> Text {
  "expected a whole number, or # and a space to begin a comment, but found \"{word}\""
}

test "a row that begins with a spreadsheet's error is refused" with scenarios {
  error = each("#N/A", "#REF!", "####")
  files = Files {
    grid: "100 100 100\n{error} 500 100\n100 100 100\n100 100 100\n",
    trail: "1 0 Hut\n",
    summits: "1 2 Horn\n",
  }

  expect files.run(each("--tripod 2", "--tripod 2 --walk 30"))
    == refusal("grid.txt:2: {not_a_comment(error)}")
}

test "a trail point or a summit that begins with a spreadsheet's error is refused" with scenarios {
  (grid, places) = ("100 50 100\n", "# column row name\n0 0 Hut\n  #REF!\t0\tCol\n")
  options = each("--tripod 2", "--tripod 2 --walk 30")
  expect Files { grid, trail: places, summits: "2 0 Horn\n" }.run(options)
    == refusal("trail.txt:3: {not_a_comment("#REF!")}")
  expect Files { grid, trail: "2 0 Horn\n", summits: places }.run(options)
    == refusal("summits.txt:3: {not_a_comment("#REF!")}")
}

test "comments, blank lines and spaces beside a tab move nothing" with scenarios {
  files = Files {
    grid: "# Meters\n#\n100 \t 100\t100\n\n  #\tThe ridge\n?\t500 \t100\n100 100 100\n\n",
    trail: "# column row name\n1 0 Hut #2\n",
    summits: "1 2 Horn\n",
  }

  expect files.run("--tripod 2") == success("""
    VIEWPOINTS at a tripod height of 2

    No summit in view
      Hut #2 (1, 0)

    OBSTRUCTIONS

    From Hut #2 (1, 0)
      Horn (1, 2): blocked, needs camera height 801 (799 extra)
        ridge at (1, 1), elevation 500: 799 extra

    """)
}

test "a space between thousands is refused, since it would split a cell" with scenarios {
  files = Files { grid: "1 100\t1 100\t1 900\t1 200\n", trail: "1 0 Hut\n", summits: "3 0 Horn\n" }
  expect files.run(each("--tripod 2", "--tripod 2 --walk 30")) == refusal(
    "grid.txt:1: a space splits a cell, so remove it, or use only tabs between elevations"
  )
}

test "a profile's empty cell is refused, since the ground would close over it" with scenarios {
  message = "a blank line leaves an empty cell, so remove it, or write ? for a missing elevation"
  files = Files { grid: "100\n\n100\n100\n", trail: "0 0 Hut\n", summits: "0 2 Horn\n" }
  expect files.run(each("--tripod 2", "--tripod 2 --walk 30")) == refusal("grid.txt:2: {message}")
}

test "a surveyed elevation may follow any kind of space, which a name keeps" with scenarios {
  files = Files {
    grid: "100 100 110 100 115\n",
    trail: "0 0 Hut\n",
    summits: "4 0 Great\u{a0}Horn\u{a0}@125\n4 0 Grazed \u{202f}\u{2003}@118\n4 0\u{3000}@119\n",
  }

  expect files.run("--tripod 2") == success("""
    VIEWPOINTS at a tripod height of 2

    In view: Great\u{a0}Horn (4, 0) at 125 + (4, 0) at 119
      Hut (0, 0)

    OBSTRUCTIONS

    From Hut (0, 0)
      Grazed (4, 0) at 118: blocked, needs camera height 3 (1 extra)
        ridge at (2, 0), elevation 110: 1 extra

    """)
}

test "a walk looks at a surveyed elevation that follows a no-break space" with scenarios {
  files = Files {
    grid: "100 100 110 100 115\n",
    trail: "0 0 Hut\n",
    summits: "4 0 Horn{each(" ", "\u{a0}")}@125\n",
  }

  expect files.run("--tripod 2 --walk 30") == success("""
    WALK of length 0 at a tripod height of 2

    Horn (4, 0) at 125
      0, Hut (0, 0): in view

    Best: 0, Hut (0, 0): Horn (4, 0) at 125

    """)
}

test "a no-break space inside a surveyed elevation is refused" with scenarios {
  files = Files {
    grid: "100 100 110 100 115\n",
    trail: "0 0 Hut\n",
    summits: "2 0 Knoll\n4 0 Horn\u{a0}@1\u{a0}250\n",
  }

  expect files.run(each("--tripod 2", "--tripod 2 --walk 30"))
    == refusal("summits.txt:2: expected a whole number after @, but found \"@1\u{a0}250\"")
}

test "the header's mark may end with a decimal point and zeros" with scenarios {
  files = Files {
    grid: "NODATA_value -999.00\n100 -999 100 50 100\n",
    trail: "2 0 Hut\n",
    summits: "0 0 Horn\n4 0 Dome\n",
  }

  expect files.run("--tripod 2") == success("""
    VIEWPOINTS at a tripod height of 2

    In view: Dome (4, 0)
      Hut (2, 0), unknown for Horn (0, 0)

    OBSTRUCTIONS

    From Hut (2, 0)
      Horn (0, 0): unknown
        elevation missing at (1, 0)

    """)
}

test "a void is missing under a header that names another mark" with scenarios {
  files = Files {
    grid: "NODATA_value -9999\n100 -32768 100\n",
    trail: "0 0 Hut\n",
    summits: "2 0 Horn\n",
  }

  expect files.run("--tripod 2") == success("""
    VIEWPOINTS at a tripod height of 2

    No summit in view
      Hut (0, 0), unknown for Horn (2, 0)

    OBSTRUCTIONS

    From Hut (0, 0)
      Horn (2, 0): unknown
        elevation missing at (1, 0)

    """)
}

test "-9999 and the header's mark are both missing, and -9998 is ground" with scenarios {
  joined = "NODATA_value -999\n100 -9998 100 -9999 100\n100 100 100 100 100\n100 100 -999 100 100\n"
  files = Files {
    grid: joined,
    trail: "2 0 Col\n2 1 Hut\n",
    summits: "0 0 Horn\n4 0 Dome\n2 2 Knob\n",
  }

  expect files.run("--tripod 2") == success("""
    VIEWPOINTS at a tripod height of 2

    In view: Horn (0, 0)
      Col (2, 0), unknown for Dome (4, 0) and Knob (2, 2)
      Hut (2, 1), unknown for Dome (4, 0) and Knob (2, 2)

    OBSTRUCTIONS

    From Col (2, 0)
      Dome (4, 0): unknown
        elevation missing at (3, 0)
      Knob (2, 2): unknown
        elevation missing at (2, 2)

    From Hut (2, 1)
      Dome (4, 0): unknown
        elevation missing at (3, 0)
      Knob (2, 2): unknown
        elevation missing at (2, 2)

    """)
}

test "an elevation may be negative, needs no name, and is only a summit's last word"
    with scenarios {
  files = Files {
    grid: "-30 -30 -20 -30 -15\n",
    trail: "0 0 Camp @5\n",
    summits: "4 0 @-5\n2 0 Cairn @2 east\n",
  }

  expect files.run("--tripod 2") == success("""
    VIEWPOINTS at a tripod height of 2

    In view: (4, 0) at -5 + Cairn @2 east (2, 0)
      Camp @5 (0, 0)

    """)
}

test "an elevation that isn't a whole number is refused, with its file and line" with scenarios {
  files = Files {
    grid: "100 100 110 100 115\n",
    trail: "0 0 Hut\n",
    summits: "2 0 Knoll\n4 0 Horn @125.5\n",
  }

  expect files.run(each("--tripod 2", "--tripod 2 --walk 30"))
    == refusal("summits.txt:2: expected a whole number after @, but found \"@125.5\"")
}

test "a profile with nrows may have blank lines, a byte-order mark and any line ends"
    with scenarios {
  files = Files {
    grid: "\u{feff}ncols 1\r\nNROWS 3\r\ncellsize 30.5\r\n\r\n-10\r\n\r\n-5\r\n-2\r\n",
    trail: "0 0 Hut\r",
    summits: "0 2 Horn\r",
  }

  expect files.run("--tripod 2") == success("""
    VIEWPOINTS at a tripod height of 2

    No summit in view
      Hut (0, 0)

    OBSTRUCTIONS

    From Hut (0, 0)
      Horn (0, 2): blocked, needs camera height 3 (1 extra)
        ridge at (0, 1), elevation -5: 1 extra

    """)
}

test "tabs after the last elevation of a row or the grid change nothing" with scenarios {
  files = Files { grid: "1 900\t\n5\t7\t\t\n\t\t\n", trail: "0 1 Hut\n", summits: "1 0 Horn\n" }
  expect files.run("--tripod 2") == success("""
    VIEWPOINTS at a tripod height of 2

    In view: Horn (1, 0)
      Hut (0, 1)

    """)
}

test "an empty cell between tabs is refused" with scenarios {
  message = "a tab leaves an empty cell, so remove it, or write ? for a missing elevation"
  files = Files { grid: "100\t100\t100\n100\t\t100\n", trail: "0 0 Hut\n", summits: "2 0 Horn\n" }
  expect files.run(each("--tripod 2", "--tripod 2 --walk 30")) == refusal("grid.txt:2: {message}")
}
