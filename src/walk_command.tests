// These tests run the real main with --walk, on a simulated machine.
import server/scenarios
import ./command { Files, refusal, success }

const valley = Files {
  grid: "20 14 3 2 3 6 25 20 20 40\n",
  trail: "0 0 Hut\n7 0 Col\n",
  summits: "9 0 Horn\n",
}

test "a walk lists each summit's stretches, and then the best run" with scenarios {
  expect valley.run("--tripod 2 --walk 30 --reach 9") == success("""
    WALK of length 210 at a tripod height of 2, reaching 9

    Horn (9, 0)
      0-30, Hut (0, 0) to (1, 0): in view
      60-90, (2, 0) to (3, 0): in reach with camera height 9
      120-150, (4, 0) to (5, 0): hidden, easiest at (4, 0) with camera height 13
      180-210, (6, 0) to Col (7, 0): in view

    Best: 0-30, Hut (0, 0) to (1, 0): Horn (9, 0)

    """)
}

test "without --reach, the reach is the tripod height" with scenarios {
  expect valley.run("--tripod 2 --walk 30") == success("""
    WALK of length 210 at a tripod height of 2

    Horn (9, 0)
      0-30, Hut (0, 0) to (1, 0): in view
      60-150, (2, 0) to (5, 0): hidden, easiest at (2, 0) with camera height 3
      180-210, (6, 0) to Col (7, 0): in view

    Best: 0-30, Hut (0, 0) to (1, 0): Horn (9, 0)

    """)
}

test "a walk bends, skips a repeated waypoint and comes back" with scenarios {
  files = Files {
    grid: "0 0 0 0 0 0 30\n0 0 0 0 20 0 0\n0 0 0 0 0 0 0\n0 0 0 0 0 0 0\n0 0 0 0 24 0 30\n",
    trail: "0 0 Gate\n2 1 Bend\n2 1 Again\n3 4 Lake\n2 1\n0 0 Home\n",
    summits: "6 0 Horn\n6 4 Dome\n",
  }

  expect files.run("--tripod 2 --walk 100 --reach 10") == success("""
    WALK of length 1080 at a tripod height of 2, reaching 10

    Horn (6, 0)
      0-224, Gate (0, 0) to Bend (2, 1): in view
      329, (2, 2): hidden, easiest at (2, 2) with camera height 11
      434, (3, 3): in view
      540, Lake (3, 4): in reach with camera height 8
      645, (3, 3): in view
      751, (2, 2): hidden, easiest at (2, 2) with camera height 11
      856-1080, (2, 1) to Home (0, 0): in view

    Dome (6, 4)
      0-434, Gate (0, 0) to (3, 3): in view
      540, Lake (3, 4): hidden, easiest at Lake (3, 4) with camera height 22
      645-1080, (3, 3) to Home (0, 0): in view

    Best: 0-224, Gate (0, 0) to Bend (2, 1): Horn (6, 0) + Dome (6, 4)

    """)
}

test "a walk across a gap is unknown, unless known ground hides the summit" with scenarios {
  files = Files {
    grid: "40 20 5 0 20 ? 5 0 20 40\n",
    trail: "0 0 Hut\n8 0 Col\n",
    summits: "9 0 Horn\n",
  }

  expect files.run("--tripod 2 --walk 10 --reach 8") == success("""
    WALK of length 80 at a tripod height of 2, reaching 8

    Horn (9, 0)
      0-20, Hut (0, 0) to (2, 0): unknown
      30, (3, 0): hidden, height unknown
      40-50, (4, 0) to (5, 0): unknown
      60-80, (6, 0) to Col (8, 0): in view

    Best: 60-80, (6, 0) to Col (8, 0): Horn (9, 0)

    """)
}

test "a walk may see no summit" with scenarios {
  files = Files {
    grid: "0 0 0 50 ? 10\n",
    trail: "0 0 Hut\n2 0\n",
    summits: "5 0 Horn\n4 0 Void\n",
  }

  expect files.run("--tripod 2 --walk 25 --reach 5") == success("""
    WALK of length 50 at a tripod height of 2, reaching 5

    Horn (5, 0)
      0-50, Hut (0, 0) to (2, 0): hidden, height unknown

    Void (4, 0)
      0-50, Hut (0, 0) to (2, 0): unknown

    Best: no summit in view

    """)
}

test "a walk may have one step" with scenarios {
  files = Files { grid: "0 6 10\n", trail: "0 0 Hut\n", summits: "2 0 Peak\n" }
  expect files.run("--tripod 2 --walk 1000000 --reach 3") == success("""
    WALK of length 0 at a tripod height of 2, reaching 3

    Peak (2, 0)
      0, Hut (0, 0): in reach with camera height 3

    Best: no summit in view

    """)
}

test "a reach that's given is shown, even if it's the tripod height" with scenarios {
  files = Files { grid: "0 6 10\n", trail: "1 0\n", summits: "2 0\n" }
  expect files.run("--tripod 2 --reach=2 --walk=1") == success("""
    WALK of length 0 at a tripod height of 2, reaching 2

    (2, 0)
      0, (1, 0): in view

    Best: 0, (1, 0): (2, 0)

    """)
}

test "a height beyond 64 bits is out of any reach, and is printed exactly" with scenarios {
  high = Int.max_value()
  files = Files { grid: "-9998 {high} {high}\n{high} {high} -9998", trail: "0 0", summits: "2 1" }
  expect files.run("--tripod 2 --walk 1 --reach {high}") == success("""
    WALK of length 0 at a tripod height of 2, reaching {high}

    (2, 1)
      0, (0, 0): hidden, easiest at (0, 0) with camera height 18446744073709571611

    Best: no summit in view

    """)
}

test "a bad spacing is refused" with scenarios {
  expect valley.run("--tripod 2 --walk {each(0, -30, 1_000_001)}")
    == refusal("--walk: has to be from 1 to 1000000 (see --help)")
  expect valley.run("--tripod 2 --walk {each("1.5", "far")}")
    == refusal("--walk has to be an integer (see --help)")
}

test "a bad reach is refused" with scenarios {
  expect valley.run("--tripod 2 --walk 30 --reach 1")
    == refusal("--reach can't be less than the tripod height (see --help)")
  expect valley.run("--tripod 2 --walk 30 --reach -1")
    == refusal("--reach: can't be negative (see --help)")
  expect valley.run("--tripod 2 --walk 30 --reach 9.5")
    == refusal("--reach has to be an integer (see --help)")
  expect valley.run("--tripod 2 --reach {each(2, 9)}")
    == refusal("--reach needs --walk (see --help)")
}

test "a second --walk or --reach is refused, with any value" with scenarios {
  option = each("--walk", "--reach")
  expect valley.run("--tripod 2 --walk 9 --reach 9 {option}{each(" ", "=")}{each(9, 30)}")
    == refusal("{option} was given twice (see --help)")
}
