// These tests run the real main on a simulated machine.
import server/scenarios { CommandResult, run_command, start_command, write_file }

const grid: Str = embed "../example/grid.txt"
const trail: Str = embed "../example/trail.txt"
const summits: Str = embed "../example/summits.txt"
const example_report: Str = embed "../example/report.txt"
const example_walk: Str = embed "../example/walk.txt"
const files = "grid --trail trail --summits summits"

fn with_example(scene: fn()) {
  inputs = [("grid", grid), ("trail", trail), ("summits", summits)]
  scenarios.run(main, autostart: false, files: inputs.map(x => (x.0, x.1.bytes)), scene)
}

fn refusal(message: Str) -> CommandResult {
  CommandResult { exit_code: 2, stderr: "viewpoints: {message}\n" }
}

test "the example" with scenarios {
  with_example(() => {
    expect run_command("{files} --tripod 2") == CommandResult { stdout: example_report }
  })
}

test "the example's walk" with scenarios {
  with_example(() => {
    expect run_command("{files} --tripod 2 --walk 30 --reach 5")
      == CommandResult { stdout: example_walk }
  })
}

test "the suggested height works as a tripod height, and one less doesn't" with scenarios {
  with_example(() => {
    write_file("trail", "3 1")
    expect run_command("{files} --tripod 4").stdout.contains("needs camera height 5 (1 extra)")
    expect run_command("{files} --tripod 5").stdout
      == "VIEWPOINTS at a tripod height of 5\n\nIn view: Horn (7, 1) + Dome (7, 5)\n  (3, 1)\n"
  })
}

test "a mistake is reported with its file and line, and nothing is printed" with scenarios {
  with_example(() => {
    write_file("summits", "7 1\n7 7")
    expect run_command("{files} --tripod 2")
      == refusal("summits:2: column 7, row 7 is off the grid, where both count from 0")
    write_file("trail", "")
    expect run_command("{files} --tripod 2") == refusal("trail: there are no points")
    write_file("grid", "1 2\n3 4.5")
    expect run_command("{files} --tripod 2")
      == refusal("grid:2: expected a whole number, but found \"4.5\"")
  })
}

test "a wrong command line is refused" with scenarios {
  with_example(() => {
    expect run_command("x --trail trail --summits summits --tripod 2")
      == refusal("x: no such file or folder")
    expect run_command(files) == refusal("--tripod is needed (see --help)")
    expect run_command("{files} --tripod -1") == refusal("--tripod: can't be negative (see --help)")
    expect run_command("{files} --tripod 1.5")
      == refusal("--tripod has to be an integer (see --help)")
  })
}

test "output that's lost is an error" with scenarios {
  with_example(() => {
    process = start_command("{files} --tripod 2")
    process.close_output()
    expect process.wait_for_exit(1m) == 3
  })
}

test "the most extreme numbers are printed exactly" with scenarios {
  with_example(() => {
    (low, high) = (-9998, Int.max_value())
    write_file("grid", "{low} {high} {high}\n{high} {high} {low}")
    write_file("trail", "0 0")
    write_file("summits", "2 1")

    // The ridge is halfway, and 2^63 + 9997 above both ends, so the line grazes it from twice that.
    expect run_command("{files} --tripod {high}").stdout.lines().last_items(2) == [
      "  (2, 1): blocked, needs camera height 18446744073709571611 (9223372036854795804 extra)",
      "    ridge at (1, 0.5), elevation {high}: 9223372036854795804 extra",
    ]
  })
}

// Runs the command on these files, with a tripod height of 2.
fn expect_report(grid_text: Str, trail_text: Str, summits_text: Str, expected: Str) {
  with_example(() => {
    write_file("grid", grid_text)
    write_file("trail", trail_text)
    write_file("summits", summits_text)
    expect run_command("{files} --tripod 2") == CommandResult { stdout: expected }
  })
}

test "a void is missing under a header that names another mark" with scenarios {
  expect_report(
    "NODATA_value -9999\n100 -32768 100\n",
    "0 0 Hut\n",
    "2 0 Horn\n",
    """
      VIEWPOINTS at a tripod height of 2

      No summit in view
        Hut (0, 0), unknown for Horn (2, 0)

      OBSTRUCTIONS

      From Hut (0, 0)
        Horn (2, 0): unknown
          elevation missing at (1, 0)

      """,
  )
}

test "-9999 and the header's mark are both missing, and -9998 is ground" with scenarios {
  joined = "NODATA_value -999\n100 -9998 100 -9999 100\n100 100 100 100 100\n100 100 -999 100 100\n"
  expect_report(
    joined,
    "2 0 Col\n2 1 Hut\n",
    "0 0 Horn\n4 0 Dome\n2 2 Knob\n",
    """
      VIEWPOINTS at a tripod height of 2

      In view: Horn (0, 0)
        Col (2, 0), unknown for Dome (4, 0) and Knob (2, 2)
        Hut (2, 1), unknown for Dome (4, 0) and Knob (2, 2)

      OBSTRUCTIONS

      From Col (2, 0)
        Dome (4, 0): unknown
          elevation missing at (3, 0)
        Knob (2, 2): unknown
          elevation missing at (2, 2)

      From Hut (2, 1)
        Dome (4, 0): unknown
          elevation missing at (3, 0)
        Knob (2, 2): unknown
          elevation missing at (2, 2)

      """,
  )
}

test "an option that's given twice is refused, in any form and with any value" with scenarios {
  (option, value, other) =
    each(("--trail", "trail", "south"), ("--summits", "summits", "south"), ("--tripod", "2", "5"))
  again = "{option}{each(" ", "=")}{each(value, other)}"
  once = each("{files} --tripod 2", "--tripod=2 --summits=summits --trail=trail grid")
  command_line = each("{once} {again}", "{again} {once}", "{again} {once} {again}")
  with_example(() => {
    write_file("south", "1 6 South top")
    expect run_command(command_line) == refusal("{option} was given twice (see --help)")
  })
}

test "a second grid is refused" with scenarios {
  with_example(() => {
    expect run_command("{files} --tripod 2 {each("grid", "-- grid")}")
      == refusal("too many arguments for GRID: expected 1 (see --help)")
  })
}

test "a long line names the point that's missing, and not its neighbor" with scenarios {
  expect_report(
    "{"100 ".repeat(202)}\n100 ? {"100 ".repeat(199)}900\n",
    "0 0 Hut\n",
    "201 1 Horn\n",
    """
      VIEWPOINTS at a tripod height of 2

      No summit in view
        Hut (0, 0), unknown for Horn (201, 1)

      OBSTRUCTIONS

      From Hut (0, 0)
        Horn (201, 1): unknown
          elevation missing at (1, 1)

      """,
  )
}

test "of two missing points at a crossing, the one nearer the top left is named" with scenarios {
  expect_report(
    "10 ? 10 10\n10 ? 10 10\n10 10 10 10\n",
    "0 0 Hut\n0 1 Cave\n0 2 Lake\n",
    "3 1 Horn\n",
    """
      VIEWPOINTS at a tripod height of 2

      No summit in view
        Hut (0, 0), unknown for Horn (3, 1)
        Cave (0, 1), unknown for Horn (3, 1)
        Lake (0, 2), unknown for Horn (3, 1)

      OBSTRUCTIONS

      From Hut (0, 0)
        Horn (3, 1): unknown
          elevation missing at (1, 0)

      From Cave (0, 1)
        Horn (3, 1): unknown
          elevation missing at (1, 1)

      From Lake (0, 2)
        Horn (3, 1): unknown
          elevation missing at (1, 1)

      """,
  )
}

test "a gap is named by its grid point, while a ridge stays between grid points" with scenarios {
  expect_report(
    "10 40 10 10 10\n10 40 10 ? 30\n",
    "0 0 Hut\n",
    "4 1 Horn\n",
    """
      VIEWPOINTS at a tripod height of 2

      No summit in view
        Hut (0, 0)

      OBSTRUCTIONS

      From Hut (0, 0)
        Horn (4, 1): blocked, height unknown (at least 32 extra)
          ridge at (1, 0.25), elevation 40: 32 extra
          elevation missing at (3, 1)

      """,
  )
}
