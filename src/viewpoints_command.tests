// Tests what the command reports without --walk.
import server/scenarios
import ./command { Files, success }

test "a surveyed tip is in view where the grid's summit is blocked" with scenarios {
  files = Files { grid: "100 100 110 100 115\n", trail: "0 0 Hut\n", summits: "4 0 Horn @125\n" }
  expect files.run("--tripod 2") == success("""
    VIEWPOINTS at a tripod height of 2

    In view: Horn (4, 0) at 125
      Hut (0, 0)

    """)
}

test "one place can be listed with several elevations, and each line stands alone" with scenarios {
  files = Files {
    grid: "100 100 110 100 115\n",
    trail: "0 0 Hut\n",
    summits: "4 0 Plain\n4 0 Same @115\n4 0 Grazed @118\n4 0 Clear @119\n",
  }

  expect files.run("--tripod 2") == success("""
    VIEWPOINTS at a tripod height of 2

    In view: Clear (4, 0) at 119
      Hut (0, 0)

    OBSTRUCTIONS

    From Hut (0, 0)
      Plain (4, 0): blocked, needs camera height 6 (4 extra)
        ridge at (2, 0), elevation 110: 4 extra
      Same (4, 0) at 115: blocked, needs camera height 6 (4 extra)
        ridge at (2, 0), elevation 110: 4 extra
      Grazed (4, 0) at 118: blocked, needs camera height 3 (1 extra)
        ridge at (2, 0), elevation 110: 1 extra

    """)
}

test "ridges and heights follow from the line to the tip" with scenarios {
  files = Files {
    grid: "100 100 130 100\n100 160 100 110\n",
    trail: "0 0 Hut\n",
    summits: "3 1 Great Horn @122\n",
  }

  expect files.run("--tripod 2") == success("""
    VIEWPOINTS at a tripod height of 2

    No summit in view
      Hut (0, 0)

    OBSTRUCTIONS

    From Hut (0, 0)
      Great Horn (3, 1) at 122: blocked, needs camera height 20 (18 extra)
        ridge at (1, 0.33), elevation 120: 18 extra

    """)
}

test "a tip doesn't hide the summit behind it" with scenarios {
  files = Files {
    grid: "100 100 104 100 120\n",
    trail: "0 0 Hut\n",
    summits: "2 0 Needle @140\n4 0 Horn\n",
  }

  expect files.run("--tripod 2") == success("""
    VIEWPOINTS at a tripod height of 2

    In view: Needle (2, 0) at 140 + Horn (4, 0)
      Hut (0, 0)

    """)
}

test "a camera on the ground sees a tip above its neighbor" with scenarios {
  files = Files {
    grid: "100 100 100\n",
    trail: "1 0 Hut\n",
    summits: "0 0 Knoll\n2 0 Spire @101\n",
  }

  expect files.run("--tripod 0") == success("""
    VIEWPOINTS at a tripod height of 0

    In view: Spire (2, 0) at 101
      Hut (1, 0)

    OBSTRUCTIONS

    From Hut (1, 0)
      Knoll (0, 0): blocked, needs camera height 1 (1 extra)
        ridge at (0.5, 0), elevation 100: 1 extra

    """)
}

test "a summit that's surveyed below the grid is never in view, and gets no height" with scenarios {
  files = Files { grid: "100 90 115\n", trail: "0 0 Hut\n", summits: "2 0 Low @114\n2 0 Horn\n" }
  expect files.run("--tripod 2") == success("""
    VIEWPOINTS at a tripod height of 2

    In view: Horn (2, 0)
      Hut (0, 0)

    OBSTRUCTIONS

    From Hut (0, 0)
      Low (2, 0) at 114: blocked at any height
        the summit is below the grid's ground there, elevation 115

    """)
}

test "a surveyed elevation doesn't fill in a missing grid point" with scenarios {
  files = Files {
    grid: "100 100 110 100 ?\n",
    trail: "0 0 Hut\n",
    summits: "4 0 High @125\n4 0 Low @115\n",
  }

  expect files.run("--tripod 2") == success("""
    VIEWPOINTS at a tripod height of 2

    No summit in view
      Hut (0, 0), unknown for High (4, 0) at 125

    OBSTRUCTIONS

    From Hut (0, 0)
      High (4, 0) at 125: unknown
        elevation missing at (4, 0)
      Low (4, 0) at 115: blocked, height unknown (at least 4 extra)
        ridge at (2, 0), elevation 110: 4 extra
        elevation missing at (4, 0)

    """)
}

test "a long line names the point that's missing, and not its neighbor" with scenarios {
  files = Files {
    grid: "{"100 ".repeat(202)}\n100 ? {"100 ".repeat(199)}900\n",
    trail: "0 0 Hut\n",
    summits: "201 1 Horn\n",
  }

  expect files.run("--tripod 2") == success("""
    VIEWPOINTS at a tripod height of 2

    No summit in view
      Hut (0, 0), unknown for Horn (201, 1)

    OBSTRUCTIONS

    From Hut (0, 0)
      Horn (201, 1): unknown
        elevation missing at (1, 1)

    """)
}

test "of two missing points at a crossing, the one nearer the top left is named" with scenarios {
  files = Files {
    grid: "10 ? 10 10\n10 ? 10 10\n10 10 10 10\n",
    trail: "0 0 Hut\n0 1 Cave\n0 2 Lake\n",
    summits: "3 1 Horn\n",
  }

  expect files.run("--tripod 2") == success("""
    VIEWPOINTS at a tripod height of 2

    No summit in view
      Hut (0, 0), unknown for Horn (3, 1)
      Cave (0, 1), unknown for Horn (3, 1)
      Lake (0, 2), unknown for Horn (3, 1)

    OBSTRUCTIONS

    From Hut (0, 0)
      Horn (3, 1): unknown
        elevation missing at (1, 0)

    From Cave (0, 1)
      Horn (3, 1): unknown
        elevation missing at (1, 1)

    From Lake (0, 2)
      Horn (3, 1): unknown
        elevation missing at (1, 1)

    """)
}

test "a gap is named by its grid point, while a ridge stays between grid points" with scenarios {
  files = Files {
    grid: "10 40 10 10 10\n10 40 10 ? 30\n",
    trail: "0 0 Hut\n",
    summits: "4 1 Horn\n",
  }

  expect files.run("--tripod 2") == success("""
    VIEWPOINTS at a tripod height of 2

    No summit in view
      Hut (0, 0)

    OBSTRUCTIONS

    From Hut (0, 0)
      Horn (4, 1): blocked, height unknown (at least 32 extra)
        ridge at (1, 0.25), elevation 40: 32 extra
        elevation missing at (3, 1)

    """)
}

test "the most extreme numbers are printed exactly" with scenarios {
  (low, high) = (-9998, Int.max_value())
  files = Files { grid: "{low} {high} {high}\n{high} {high} {low}", trail: "0 0", summits: "2 1" }

  // The ridge is halfway, and 2^63 + 9997 above both ends, so the line grazes it from twice that.
  expect files.run("--tripod {high}").stdout.lines().last_items(2) == [
    "  (2, 1): blocked, needs camera height 18446744073709571611 (9223372036854795804 extra)",
    "    ridge at (1, 0.5), elevation {high}: 9223372036854795804 extra",
  ]
}

test "groups with the most summits come first, and ridges are listed from the camera outward"
    with scenarios {
  files = Files {
    grid: "20 0 0 15 0 15 0 20\n",
    trail: "4 0 Pit\n6 0 East\n2 0 West\n3 0 Rib\n1 0 Foot\n",
    summits: "0 0 Horn\n7 0 Dome\n",
  }

  expect files.run("--tripod 1") == success("""
    VIEWPOINTS at a tripod height of 1

    In view: Horn (0, 0) + Dome (7, 0)
      Rib (3, 0)

    In view: Dome (7, 0)
      East (6, 0)

    In view: Horn (0, 0)
      West (2, 0)
      Foot (1, 0)

    No summit in view
      Pit (4, 0)

    OBSTRUCTIONS

    From Pit (4, 0)
      Horn (0, 0): blocked, needs camera height 14 (13 extra)
        ridge at (3, 0), elevation 15: 13 extra
      Dome (7, 0): blocked, needs camera height 13 (12 extra)
        ridge at (5, 0), elevation 15: 12 extra

    From East (6, 0)
      Horn (0, 0): blocked, needs camera height 15 (14 extra)
        ridge at (5, 0), elevation 15: 14 extra
        ridge at (3, 0), elevation 15: 10 extra

    From West (2, 0)
      Dome (7, 0): blocked, needs camera height 14 (13 extra)
        ridge at (3, 0), elevation 15: 13 extra
        ridge at (5, 0), elevation 15: 7 extra

    From Foot (1, 0)
      Dome (7, 0): blocked, needs camera height 13 (12 extra)
        ridge at (3, 0), elevation 15: 12 extra
        ridge at (5, 0), elevation 15: 5 extra

    """)
}

test "from one point, summits are blocked, below the grid and unknown" with scenarios {
  files = Files {
    grid: "0 9 0 9 8 ? 0\n",
    trail: "0 0 Hut\n",
    summits: "4 0 Twin\n4 0 Low @7\n6 0 Sunk @-1\n5 0 Tip @40\n",
  }

  expect files.run("--tripod 2") == success("""
    VIEWPOINTS at a tripod height of 2

    No summit in view
      Hut (0, 0), unknown for Tip (5, 0) at 40

    OBSTRUCTIONS

    From Hut (0, 0)
      Twin (4, 0): blocked, needs camera height 13 (11 extra)
        ridge at (1, 0), elevation 9: 8 extra
        ridge at (3, 0), elevation 9: 11 extra
      Low (4, 0) at 7: blocked at any height
        the summit is below the grid's ground there, elevation 8
      Sunk (6, 0) at -1: blocked at any height
        the summit is below the grid's ground there, elevation 0
      Tip (5, 0) at 40: unknown
        elevation missing at (5, 0)

    """)
}
