// These tests run the real main on summits with surveyed elevations, on a simulated machine.
import server/scenarios
import ./command { Files, refusal, success }

test "a surveyed tip is in view where the grid's summit is blocked" with scenarios {
  files = Files { grid: "100 100 110 100 115\n", trail: "0 0 Hut\n", summits: "4 0 Horn @125\n" }
  expect files.run("--tripod 2") == success("""
    VIEWPOINTS at a tripod height of 2

    In view: Horn (4, 0) at 125
      Hut (0, 0)

    """)
}

test "one place can be listed with several elevations, and each line stands alone" with scenarios {
  files = Files {
    grid: "100 100 110 100 115\n",
    trail: "0 0 Hut\n",
    summits: "4 0 Plain\n4 0 Same @115\n4 0 Grazed @118\n4 0 Clear @119\n",
  }

  expect files.run("--tripod 2") == success("""
    VIEWPOINTS at a tripod height of 2

    In view: Clear (4, 0) at 119
      Hut (0, 0)

    OBSTRUCTIONS

    From Hut (0, 0)
      Plain (4, 0): blocked, needs camera height 6 (4 extra)
        ridge at (2, 0), elevation 110: 4 extra
      Same (4, 0) at 115: blocked, needs camera height 6 (4 extra)
        ridge at (2, 0), elevation 110: 4 extra
      Grazed (4, 0) at 118: blocked, needs camera height 3 (1 extra)
        ridge at (2, 0), elevation 110: 1 extra

    """)
}

test "ridges and heights follow from the line to the tip" with scenarios {
  files = Files {
    grid: "100 100 130 100\n100 160 100 110\n",
    trail: "0 0 Hut\n",
    summits: "3 1 Great Horn @122\n",
  }

  expect files.run("--tripod 2") == success("""
    VIEWPOINTS at a tripod height of 2

    No summit in view
      Hut (0, 0)

    OBSTRUCTIONS

    From Hut (0, 0)
      Great Horn (3, 1) at 122: blocked, needs camera height 20 (18 extra)
        ridge at (1, 0.33), elevation 120: 18 extra

    """)
}

test "a tip doesn't hide the summit behind it" with scenarios {
  files = Files {
    grid: "100 100 104 100 120\n",
    trail: "0 0 Hut\n",
    summits: "2 0 Needle @140\n4 0 Horn\n",
  }

  expect files.run("--tripod 2") == success("""
    VIEWPOINTS at a tripod height of 2

    In view: Needle (2, 0) at 140 + Horn (4, 0)
      Hut (0, 0)

    """)
}

test "a walk's stretches and best run follow from the lines to the tip" with scenarios {
  files = Files {
    grid: "100 100 100 100 100 110 100 118\n",
    trail: "0 0 Hut\n4 0 Foot\n",
    summits: "7 0 Horn @120\n",
  }

  expect files.run("--tripod 2 --walk 30 --reach 6") == success("""
    WALK of length 120 at a tripod height of 2, reaching 6

    Horn (7, 0) at 120
      0-90, Hut (0, 0) to (3, 0): in view
      120, Foot (4, 0): in reach with camera height 6

    Best: 0-90, Hut (0, 0) to (3, 0): Horn (7, 0) at 120

    """)
}

test "an elevation may be negative, needs no name, and is only a summit's last word"
    with scenarios {
  files = Files {
    grid: "-30 -30 -20 -30 -15\n",
    trail: "0 0 Camp @5\n",
    summits: "4 0 @-5\n2 0 Cairn @2 east\n",
  }

  expect files.run("--tripod 2") == success("""
    VIEWPOINTS at a tripod height of 2

    In view: (4, 0) at -5 + Cairn @2 east (2, 0)
      Camp @5 (0, 0)

    """)
}

test "a camera on the ground sees a tip above its neighbor" with scenarios {
  files = Files {
    grid: "100 100 100\n",
    trail: "1 0 Hut\n",
    summits: "0 0 Knoll\n2 0 Spire @101\n",
  }

  expect files.run("--tripod 0") == success("""
    VIEWPOINTS at a tripod height of 0

    In view: Spire (2, 0) at 101
      Hut (1, 0)

    OBSTRUCTIONS

    From Hut (1, 0)
      Knoll (0, 0): blocked, needs camera height 1 (1 extra)
        ridge at (0.5, 0), elevation 100: 1 extra

    """)
}

test "an elevation that isn't a whole number is refused, with its file and line" with scenarios {
  files = Files {
    grid: "100 100 110 100 115\n",
    trail: "0 0 Hut\n",
    summits: "2 0 Knoll\n4 0 Horn @125.5\n",
  }

  expect files.run(each("--tripod 2", "--tripod 2 --walk 30"))
    == refusal("summits.txt:2: expected a whole number after @, but found \"@125.5\"")
}

test "a summit that's surveyed below the grid is never in view, and gets no height" with scenarios {
  files = Files { grid: "100 90 115\n", trail: "0 0 Hut\n", summits: "2 0 Low @114\n2 0 Horn\n" }
  expect files.run("--tripod 2") == success("""
    VIEWPOINTS at a tripod height of 2

    In view: Horn (2, 0)
      Hut (0, 0)

    OBSTRUCTIONS

    From Hut (0, 0)
      Low (2, 0) at 114: blocked at any height
        the summit is below the grid's ground there, elevation 115

    """)
}

test "on a walk, it's hidden even from its own grid point" with scenarios {
  files = Files { grid: "? 100 90 115\n", trail: "0 0 Hut\n3 0 Top\n", summits: "3 0 Low @114\n" }
  expect files.run("--tripod 2 --walk 30 --reach 1000") == success("""
    WALK of length 90 at a tripod height of 2, reaching 1000

    Low (3, 0) at 114
      0, Hut (0, 0): unknown
      30-90, (1, 0) to Top (3, 0): hidden at any height

    Best: no summit in view

    """)
}

test "a surveyed elevation doesn't fill in a missing grid point" with scenarios {
  files = Files {
    grid: "100 100 110 100 ?\n",
    trail: "0 0 Hut\n",
    summits: "4 0 High @125\n4 0 Low @115\n",
  }

  expect files.run("--tripod 2") == success("""
    VIEWPOINTS at a tripod height of 2

    No summit in view
      Hut (0, 0), unknown for High (4, 0) at 125

    OBSTRUCTIONS

    From Hut (0, 0)
      High (4, 0) at 125: unknown
        elevation missing at (4, 0)
      Low (4, 0) at 115: blocked, height unknown (at least 4 extra)
        ridge at (2, 0), elevation 110: 4 extra
        elevation missing at (4, 0)

    """)
}
