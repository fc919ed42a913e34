// Tests what the command reports with --walk.
import server/scenarios
import ./command { Files, success }

const valley = Files {
  grid: "20 14 3 2 3 6 25 20 20 40\n",
  trail: "0 0 Hut\n7 0 Col\n",
  summits: "9 0 Horn\n",
}

test "a walk lists each summit's stretches, and then the best run" with scenarios {
  expect valley.run("--tripod 2 --walk 30 --reach 9") == success("""
    WALK of length 210 at a tripod height of 2, reaching 9

    Horn (9, 0)
      0-30, Hut (0, 0) to (1, 0): in view
      60-90, (2, 0) to (3, 0): in reach with camera height 9
      120-150, (4, 0) to (5, 0): hidden, easiest at (4, 0) with camera height 13
      180-210, (6, 0) to Col (7, 0): in view

    Best: 0-30, Hut (0, 0) to (1, 0): Horn (9, 0)

    """)
}

test "without --reach, the reach is the tripod height" with scenarios {
  expect valley.run("--tripod 2 --walk 30") == success("""
    WALK of length 210 at a tripod height of 2

    Horn (9, 0)
      0-30, Hut (0, 0) to (1, 0): in view
      60-150, (2, 0) to (5, 0): hidden, easiest at (2, 0) with camera height 3
      180-210, (6, 0) to Col (7, 0): in view

    Best: 0-30, Hut (0, 0) to (1, 0): Horn (9, 0)

    """)
}

test "a walk bends, skips a repeated waypoint and comes back" with scenarios {
  files = Files {
    grid: "0 0 0 0 0 0 30\n0 0 0 0 20 0 0\n0 0 0 0 0 0 0\n0 0 0 0 0 0 0\n0 0 0 0 24 0 30\n",
    trail: "0 0 Gate\n2 1 Bend\n2 1 Again\n3 4 Lake\n2 1\n0 0 Home\n",
    summits: "6 0 Horn\n6 4 Dome\n",
  }

  expect files.run("--tripod 2 --walk 100 --reach 10") == success("""
    WALK of length 1080 at a tripod height of 2, reaching 10

    Horn (6, 0)
      0-224, Gate (0, 0) to Bend (2, 1): in view
      329, (2, 2): hidden, easiest at (2, 2) with camera height 11
      434, (3, 3): in view
      540, Lake (3, 4): in reach with camera height 8
      645, (3, 3): in view
      751, (2, 2): hidden, easiest at (2, 2) with camera height 11
      856-1080, (2, 1) to Home (0, 0): in view

    Dome (6, 4)
      0-434, Gate (0, 0) to (3, 3): in view
      540, Lake (3, 4): hidden, easiest at Lake (3, 4) with camera height 22
      645-1080, (3, 3) to Home (0, 0): in view

    Best: 0-224, Gate (0, 0) to Bend (2, 1): Horn (6, 0) + Dome (6, 4)

    """)
}

test "a walk across a gap is unknown, unless known ground hides the summit" with scenarios {
  files = Files {
    grid: "40 20 5 0 20 ? 5 0 20 40\n",
    trail: "0 0 Hut\n8 0 Col\n",
    summits: "9 0 Horn\n",
  }

  expect files.run("--tripod 2 --walk 10 --reach 8") == success("""
    WALK of length 80 at a tripod height of 2, reaching 8

    Horn (9, 0)
      0-20, Hut (0, 0) to (2, 0): unknown
      30, (3, 0): hidden, height unknown
      40-50, (4, 0) to (5, 0): unknown
      60-80, (6, 0) to Col (8, 0): in view

    Best: 60-80, (6, 0) to Col (8, 0): Horn (9, 0)

    """)
}

test "a walk may see no summit" with scenarios {
  files = Files {
    grid: "0 0 0 50 ? 10\n",
    trail: "0 0 Hut\n2 0\n",
    summits: "5 0 Horn\n4 0 Void\n",
  }

  expect files.run("--tripod 2 --walk 25 --reach 5") == success("""
    WALK of length 50 at a tripod height of 2, reaching 5

    Horn (5, 0)
      0-50, Hut (0, 0) to (2, 0): hidden, height unknown

    Void (4, 0)
      0-50, Hut (0, 0) to (2, 0): unknown

    Best: no summit in view

    """)
}

test "a walk may have one step" with scenarios {
  files = Files { grid: "0 6 10\n", trail: "0 0 Hut\n", summits: "2 0 Peak\n" }
  expect files.run("--tripod 2 --walk 1000000 --reach 3") == success("""
    WALK of length 0 at a tripod height of 2, reaching 3

    Peak (2, 0)
      0, Hut (0, 0): in reach with camera height 3

    Best: no summit in view

    """)
}

test "a reach that's given is shown, even if it's the tripod height" with scenarios {
  files = Files { grid: "0 6 10\n", trail: "1 0\n", summits: "2 0\n" }
  expect files.run("--tripod 2 --reach=2 --walk=1") == success("""
    WALK of length 0 at a tripod height of 2, reaching 2

    (2, 0)
      0, (1, 0): in view

    Best: 0, (1, 0): (2, 0)

    """)
}

test "a height beyond 64 bits is out of any reach, and is printed exactly" with scenarios {
  high = Int.max_value()
  files = Files { grid: "-9998 {high} {high}\n{high} {high} -9998", trail: "0 0", summits: "2 1" }
  expect files.run("--tripod 2 --walk 1 --reach {high}") == success("""
    WALK of length 0 at a tripod height of 2, reaching {high}

    (2, 1)
      0, (0, 0): hidden, easiest at (0, 0) with camera height 18446744073709571611

    Best: no summit in view

    """)
}

test "a walk's stretches and best run follow from the lines to the tip" with scenarios {
  files = Files {
    grid: "100 100 100 100 100 110 100 118\n",
    trail: "0 0 Hut\n4 0 Foot\n",
    summits: "7 0 Horn @120\n",
  }

  expect files.run("--tripod 2 --walk 30 --reach 6") == success("""
    WALK of length 120 at a tripod height of 2, reaching 6

    Horn (7, 0) at 120
      0-90, Hut (0, 0) to (3, 0): in view
      120, Foot (4, 0): in reach with camera height 6

    Best: 0-90, Hut (0, 0) to (3, 0): Horn (7, 0) at 120

    """)
}

test "a summit that's surveyed below the grid is hidden even from its own grid point"
    with scenarios {
  files = Files { grid: "? 100 90 115\n", trail: "0 0 Hut\n3 0 Top\n", summits: "3 0 Low @114\n" }
  expect files.run("--tripod 2 --walk 30 --reach 1000") == success("""
    WALK of length 90 at a tripod height of 2, reaching 1000

    Low (3, 0) at 114
      0, Hut (0, 0): unknown
      30-90, (1, 0) to Top (3, 0): hidden at any height

    Best: no summit in view

    """)
}

test "the best run leaves out a summit that's below the grid, but not another in its place"
    with scenarios {
  files = Files {
    grid: "? 100 90 115\n",
    trail: "0 0 Hut\n3 0 Top\n",
    summits: "3 0 Low @114\n3 0 Horn\n",
  }

  expect files.run("--tripod 2 --walk 30 --reach 1000") == success("""
    WALK of length 90 at a tripod height of 2, reaching 1000

    Low (3, 0) at 114
      0, Hut (0, 0): unknown
      30-90, (1, 0) to Top (3, 0): hidden at any height

    Horn (3, 0)
      0, Hut (0, 0): unknown
      30-90, (1, 0) to Top (3, 0): in view

    Best: 30-90, (1, 0) to Top (3, 0): Horn (3, 0)

    """)
}

test "a slanting leg rounds its steps and its distances, with halves going up" with scenarios {
  files = Files {
    grid: "0 0 0 0 0\n0 0 0 0 0\n0 0 9 0 0\n0 0 0 0 0\n",
    trail: "0 0 Gate\n4 3 Lake\n",
    summits: "2 2 Knob\n0 3 Cairn\n",
  }

  expect files.run("--tripod 2 --walk 1") == success("""
    WALK of length 5 at a tripod height of 2

    Knob (2, 2)
      0-5, Gate (0, 0) to Lake (4, 3): in view

    Cairn (0, 3)
      0-3, Gate (0, 0) to (2, 2): in view
      4, (3, 2): hidden, easiest at (3, 2) with camera height 10
      5, Lake (4, 3): in view

    Best: 0-3, Gate (0, 0) to (2, 2): Knob (2, 2) + Cairn (0, 3)

    """)
}
