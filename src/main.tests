// Tests the command line, the exit codes and the example. command.tests says where others belong.
import server/scenarios { run_command, start_command, write_file }
import ./command { Files, file_arguments, refusal, success }

const example_grid: Str = embed "../example/grid.txt"
const example_trail: Str = embed "../example/trail.txt"
const example_summits: Str = embed "../example/summits.txt"
const example = Files { grid: example_grid, trail: example_trail, summits: example_summits }
const example_report: Str = embed "../example/report.txt"
const example_walk: Str = embed "../example/walk.txt"

test "the example" with scenarios { expect example.run("--tripod 2") == success(example_report) }

test "the example's walk" with scenarios {
  expect example.run("--tripod 2 --walk 30 --reach 5") == success(example_walk)
}

test "the suggested height works as a tripod height, and one less doesn't" with scenarios {
  files = Files { ..example, trail: "3 1" }
  expect files.run("--tripod 4").stdout.contains("needs camera height 5 (1 extra)")
  expect files.run("--tripod 5") == success(
    "VIEWPOINTS at a tripod height of 5\n\nIn view: Horn (7, 1) + Dome (7, 5)\n  (3, 1)\n"
  )
}

test "a mistake is reported with its file and line, and nothing is printed" with scenarios {
  var files = Files { ..example, summits: "7 1\n7 7" }
  expect files.run("--tripod 2")
    == refusal("summits.txt:2: column 7, row 7 is off the grid, where both count from 0")
  files.trail = ""
  expect files.run("--tripod 2") == refusal("trail.txt: there are no points")
  files.grid = "1 2\n3 4.5"
  expect files.run("--tripod 2")
    == refusal("grid.txt:2: expected a whole number, but found \"4.5\"")
}

test "a wrong command line is refused" with scenarios {
  example.on_machine(() => {
    expect run_command("x --trail trail.txt --summits summits.txt --tripod 2")
      == refusal("x: no such file or folder")
  })

  expect example.run("") == refusal("--tripod is needed (see --help)")
  expect example.run("--tripod -1") == refusal("--tripod: can't be negative (see --help)")
  expect example.run("--tripod 1.5") == refusal("--tripod has to be an integer (see --help)")
}

test "output that's lost is an error" with scenarios {
  example.on_machine(() => {
    process = start_command("{file_arguments} --tripod 2")
    process.close_output()
    expect process.wait_for_exit(1m) == 3
  })
}

test "an option that's given twice is refused, in any form and with any value" with scenarios {
  (option, value, other) = each(
    ("--trail", "trail.txt", "south.txt"),
    ("--summits", "summits.txt", "south.txt"),
    ("--tripod", "2", "5"),
  )
  again = "{option}{each(" ", "=")}{each(value, other)}"
  once = each(
    "{file_arguments} --tripod 2",
    "--tripod=2 --summits=summits.txt --trail=trail.txt grid.txt",
  )
  command_line = each("{once} {again}", "{again} {once}", "{again} {once} {again}")
  example.on_machine(() => {
    write_file("south.txt", "1 6 South top")
    expect run_command(command_line) == refusal("{option} was given twice (see --help)")
  })
}

test "a second grid is refused" with scenarios {
  expect example.run("--tripod 2 {each("grid.txt", "-- grid.txt")}")
    == refusal("too many arguments for GRID: expected 1 (see --help)")
}

test "a bad spacing is refused" with scenarios {
  expect example.run("--tripod 2 --walk {each(0, -30, 1_000_001)}")
    == refusal("--walk: has to be from 1 to 1000000 (see --help)")
  expect example.run("--tripod 2 --walk {each("1.5", "far")}")
    == refusal("--walk has to be an integer (see --help)")
}

test "a bad reach is refused" with scenarios {
  expect example.run("--tripod 2 --walk 30 --reach 1")
    == refusal("--reach can't be less than the tripod height (see --help)")
  expect example.run("--tripod 2 --walk 30 --reach -1")
    == refusal("--reach: can't be negative (see --help)")
  expect example.run("--tripod 2 --walk 30 --reach 9.5")
    == refusal("--reach has to be an integer (see --help)")
  expect example.run("--tripod 2 --reach {each(2, 5, 9)}")
    == refusal("--reach needs --walk (see --help)")
}

test "a second --walk or --reach is refused, with any value" with scenarios {
  option = each("--walk", "--reach")
  expect example.run("--tripod 2 --walk 9 --reach 9 {option}{each(" ", "=")}{each(9, 30)}")
    == refusal("{option} was given twice (see --help)")
}
