// These tests run the real main on text from spreadsheets and web pages, on a simulated machine.
import server/scenarios { CommandResult, run_command }
import ./main

fn expect_result(grid: Str, trail: Str, summits: Str, options: Str, expected: CommandResult) {
  inputs = [("grid.txt", grid), ("trail.txt", trail), ("summits.txt", summits)]
  scenarios.run(main.main, autostart: false, files: inputs.map(x => (x.0, x.1.bytes)), () => {
    expect run_command("grid.txt --trail trail.txt --summits summits.txt --tripod 2 {options}")
      == expected
  })
}

fn expect_report(grid: Str, trail: Str, summits: Str, expected: Str) {
  expect_result(grid, trail, summits, "", CommandResult { stdout: expected })
}

// The files have to be refused both with and without --walk.
fn expect_refusal(grid: Str, trail: Str, summits: Str, message: Str) {
  refusal = CommandResult { exit_code: 2, stderr: "viewpoints: {message}\n" }
  for options in ["", "--walk 30"] { expect_result(grid, trail, summits, options, refusal) }
}

fn not_a_comment(word: Str) -> Text {
  "expected a whole number, or # and a space to begin a comment, but found \"{word}\""
}

test "a row that begins with a spreadsheet's error is refused" with scenarios {
  error = each("#N/A", "#REF!", "####")
  expect_refusal(
    "100 100 100\n{error} 500 100\n100 100 100\n100 100 100\n",
    "1 0 Hut\n",
    "1 2 Horn\n",
    "grid.txt:2: {not_a_comment(error)}",
  )
}

test "a trail point or a summit that begins with a spreadsheet's error is refused" with scenarios {
  (grid, places) = ("100 50 100\n", "# column row name\n0 0 Hut\n  #REF!\t0\tCol\n")
  expect_refusal(grid, places, "2 0 Horn\n", "trail.txt:3: {not_a_comment("#REF!")}")
  expect_refusal(grid, "2 0 Horn\n", places, "summits.txt:3: {not_a_comment("#REF!")}")
}

test "comments, blank lines and spaces beside a tab move nothing" with scenarios {
  expect_report(
    "# Meters\n#\n100 \t 100\t100\n\n  #\tThe ridge\n?\t500 \t100\n100 100 100\n\n",
    "# column row name\n1 0 Hut #2\n",
    "1 2 Horn\n",
    """
      VIEWPOINTS at a tripod height of 2

      No summit in view
        Hut #2 (1, 0)

      OBSTRUCTIONS

      From Hut #2 (1, 0)
        Horn (1, 2): blocked, needs camera height 801 (799 extra)
          ridge at (1, 1), elevation 500: 799 extra

      """,
  )
}

test "a space between thousands is refused, since it would split a cell" with scenarios {
  expect_refusal(
    "1 100\t1 100\t1 900\t1 200\n",
    "1 0 Hut\n",
    "3 0 Horn\n",
    "grid.txt:1: a space splits a cell, so remove it, or use only tabs between elevations",
  )
}

test "a profile's empty cell is refused, since the ground would close over it" with scenarios {
  message = "a blank line leaves an empty cell, so remove it, or write ? for a missing elevation"
  expect_refusal("100\n\n100\n100\n", "0 0 Hut\n", "0 2 Horn\n", "grid.txt:2: {message}")
}

test "a surveyed elevation may follow any kind of space, which a name keeps" with scenarios {
  expect_report(
    "100 100 110 100 115\n",
    "0 0 Hut\n",
    "4 0 Great\u{a0}Horn\u{a0}@125\n4 0 Grazed \u{202f}\u{2003}@118\n4 0\u{3000}@119\n",
    """
      VIEWPOINTS at a tripod height of 2

      In view: Great\u{a0}Horn (4, 0) at 125 + (4, 0) at 119
        Hut (0, 0)

      OBSTRUCTIONS

      From Hut (0, 0)
        Grazed (4, 0) at 118: blocked, needs camera height 3 (1 extra)
          ridge at (2, 0), elevation 110: 1 extra

      """,
  )
}

test "a walk looks at a surveyed elevation that follows a no-break space" with scenarios {
  walk = """
    WALK of length 0 at a tripod height of 2

    Horn (4, 0) at 125
      0, Hut (0, 0): in view

    Best: 0, Hut (0, 0): Horn (4, 0) at 125

    """
  expect_result(
    "100 100 110 100 115\n",
    "0 0 Hut\n",
    "4 0 Horn{each(" ", "\u{a0}")}@125\n",
    "--walk 30",
    CommandResult { stdout: walk },
  )
}

test "a no-break space inside a surveyed elevation is refused" with scenarios {
  expect_refusal(
    "100 100 110 100 115\n",
    "0 0 Hut\n",
    "2 0 Knoll\n4 0 Horn\u{a0}@1\u{a0}250\n",
    "summits.txt:2: expected a whole number after @, but found \"@1\u{a0}250\"",
  )
}

test "the header's mark may end with a decimal point and zeros" with scenarios {
  expect_report(
    "NODATA_value -999.00\n100 -999 100 50 100\n",
    "2 0 Hut\n",
    "0 0 Horn\n4 0 Dome\n",
    """
      VIEWPOINTS at a tripod height of 2

      In view: Dome (4, 0)
        Hut (2, 0), unknown for Horn (0, 0)

      OBSTRUCTIONS

      From Hut (2, 0)
        Horn (0, 0): unknown
          elevation missing at (1, 0)

      """,
  )
}
