// These tests run the real main on a simulated machine.
import server/scenarios { run_command, start_command, write_file }
import ./command { Files, file_arguments, refusal, success }

const example_grid: Str = embed "../example/grid.txt"
const example_trail: Str = embed "../example/trail.txt"
const example_summits: Str = embed "../example/summits.txt"
const example = Files { grid: example_grid, trail: example_trail, summits: example_summits }
const example_report: Str = embed "../example/report.txt"
const example_walk: Str = embed "../example/walk.txt"

test "the example" with scenarios { expect example.run("--tripod 2") == success(example_report) }

test "the example's walk" with scenarios {
  expect example.run("--tripod 2 --walk 30 --reach 5") == success(example_walk)
}

test "the suggested height works as a tripod height, and one less doesn't" with scenarios {
  files = Files { ..example, trail: "3 1" }
  expect files.run("--tripod 4").stdout.contains("needs camera height 5 (1 extra)")
  expect files.run("--tripod 5") == success(
    "VIEWPOINTS at a tripod height of 5\n\nIn view: Horn (7, 1) + Dome (7, 5)\n  (3, 1)\n"
  )
}

test "a mistake is reported with its file and line, and nothing is printed" with scenarios {
  var files = Files { ..example, summits: "7 1\n7 7" }
  expect files.run("--tripod 2")
    == refusal("summits.txt:2: column 7, row 7 is off the grid, where both count from 0")
  files.trail = ""
  expect files.run("--tripod 2") == refusal("trail.txt: there are no points")
  files.grid = "1 2\n3 4.5"
  expect files.run("--tripod 2")
    == refusal("grid.txt:2: expected a whole number, but found \"4.5\"")
}

test "a wrong command line is refused" with scenarios {
  example.on_machine(() => {
    expect run_command("x --trail trail.txt --summits summits.txt --tripod 2")
      == refusal("x: no such file or folder")
  })

  expect example.run("") == refusal("--tripod is needed (see --help)")
  expect example.run("--tripod -1") == refusal("--tripod: can't be negative (see --help)")
  expect example.run("--tripod 1.5") == refusal("--tripod has to be an integer (see --help)")
}

test "output that's lost is an error" with scenarios {
  example.on_machine(() => {
    process = start_command("{file_arguments} --tripod 2")
    process.close_output()
    expect process.wait_for_exit(1m) == 3
  })
}

test "the most extreme numbers are printed exactly" with scenarios {
  (low, high) = (-9998, Int.max_value())
  files = Files { grid: "{low} {high} {high}\n{high} {high} {low}", trail: "0 0", summits: "2 1" }

  // The ridge is halfway, and 2^63 + 9997 above both ends, so the line grazes it from twice that.
  expect files.run("--tripod {high}").stdout.lines().last_items(2) == [
    "  (2, 1): blocked, needs camera height 18446744073709571611 (9223372036854795804 extra)",
    "    ridge at (1, 0.5), elevation {high}: 9223372036854795804 extra",
  ]
}

test "a void is missing under a header that names another mark" with scenarios {
  files = Files {
    grid: "NODATA_value -9999\n100 -32768 100\n",
    trail: "0 0 Hut\n",
    summits: "2 0 Horn\n",
  }

  expect files.run("--tripod 2") == success("""
    VIEWPOINTS at a tripod height of 2

    No summit in view
      Hut (0, 0), unknown for Horn (2, 0)

    OBSTRUCTIONS

    From Hut (0, 0)
      Horn (2, 0): unknown
        elevation missing at (1, 0)

    """)
}

test "-9999 and the header's mark are both missing, and -9998 is ground" with scenarios {
  joined = "NODATA_value -999\n100 -9998 100 -9999 100\n100 100 100 100 100\n100 100 -999 100 100\n"
  files = Files {
    grid: joined,
    trail: "2 0 Col\n2 1 Hut\n",
    summits: "0 0 Horn\n4 0 Dome\n2 2 Knob\n",
  }

  expect files.run("--tripod 2") == success("""
    VIEWPOINTS at a tripod height of 2

    In view: Horn (0, 0)
      Col (2, 0), unknown for Dome (4, 0) and Knob (2, 2)
      Hut (2, 1), unknown for Dome (4, 0) and Knob (2, 2)

    OBSTRUCTIONS

    From Col (2, 0)
      Dome (4, 0): unknown
        elevation missing at (3, 0)
      Knob (2, 2): unknown
        elevation missing at (2, 2)

    From Hut (2, 1)
      Dome (4, 0): unknown
        elevation missing at (3, 0)
      Knob (2, 2): unknown
        elevation missing at (2, 2)

    """)
}

test "an option that's given twice is refused, in any form and with any value" with scenarios {
  (option, value, other) = each(
    ("--trail", "trail.txt", "south.txt"),
    ("--summits", "summits.txt", "south.txt"),
    ("--tripod", "2", "5"),
  )
  again = "{option}{each(" ", "=")}{each(value, other)}"
  once = each(
    "{file_arguments} --tripod 2",
    "--tripod=2 --summits=summits.txt --trail=trail.txt grid.txt",
  )
  command_line = each("{once} {again}", "{again} {once}", "{again} {once} {again}")
  example.on_machine(() => {
    write_file("south.txt", "1 6 South top")
    expect run_command(command_line) == refusal("{option} was given twice (see --help)")
  })
}

test "a second grid is refused" with scenarios {
  expect example.run("--tripod 2 {each("grid.txt", "-- grid.txt")}")
    == refusal("too many arguments for GRID: expected 1 (see --help)")
}

test "a long line names the point that's missing, and not its neighbor" with scenarios {
  files = Files {
    grid: "{"100 ".repeat(202)}\n100 ? {"100 ".repeat(199)}900\n",
    trail: "0 0 Hut\n",
    summits: "201 1 Horn\n",
  }

  expect files.run("--tripod 2") == success("""
    VIEWPOINTS at a tripod height of 2

    No summit in view
      Hut (0, 0), unknown for Horn (201, 1)

    OBSTRUCTIONS

    From Hut (0, 0)
      Horn (201, 1): unknown
        elevation missing at (1, 1)

    """)
}

test "of two missing points at a crossing, the one nearer the top left is named" with scenarios {
  files = Files {
    grid: "10 ? 10 10\n10 ? 10 10\n10 10 10 10\n",
    trail: "0 0 Hut\n0 1 Cave\n0 2 Lake\n",
    summits: "3 1 Horn\n",
  }

  expect files.run("--tripod 2") == success("""
    VIEWPOINTS at a tripod height of 2

    No summit in view
      Hut (0, 0), unknown for Horn (3, 1)
      Cave (0, 1), unknown for Horn (3, 1)
      Lake (0, 2), unknown for Horn (3, 1)

    OBSTRUCTIONS

    From Hut (0, 0)
      Horn (3, 1): unknown
        elevation missing at (1, 0)

    From Cave (0, 1)
      Horn (3, 1): unknown
        elevation missing at (1, 1)

    From Lake (0, 2)
      Horn (3, 1): unknown
        elevation missing at (1, 1)

    """)
}

test "a gap is named by its grid point, while a ridge stays between grid points" with scenarios {
  files = Files {
    grid: "10 40 10 10 10\n10 40 10 ? 30\n",
    trail: "0 0 Hut\n",
    summits: "4 1 Horn\n",
  }

  expect files.run("--tripod 2") == success("""
    VIEWPOINTS at a tripod height of 2

    No summit in view
      Hut (0, 0)

    OBSTRUCTIONS

    From Hut (0, 0)
      Horn (4, 1): blocked, height unknown (at least 32 extra)
        ridge at (1, 0.25), elevation 40: 32 extra
        elevation missing at (3, 1)

    """)
}
