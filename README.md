# Summit Viewpoint Finder

Finds the points on a trail from which each summit clears every ridge. Where one doesn't, it lists
the blocking ridges and the camera height that's needed to see over them.

    stet build
    tmp/main example/grid.txt --trail example/trail.txt --summits example/summits.txt --tripod 2

That prints:

    VIEWPOINTS at a tripod height of 2

    In view: Horn (7, 1) + Dome (7, 5)
      Meadow (0, 3)
      Notch (4, 3)

    In view: Dome (7, 5)
      Under the wall (3, 1)

    In view: Horn (7, 1)
      Cave (3, 0)

    No summit in view
      Car park (0, 6), unknown for Horn (7, 1) and Dome (7, 5)

    OBSTRUCTIONS

    From Car park (0, 6)
      Horn (7, 1): unknown
        elevation missing at (3, 5)
      Dome (7, 5): unknown
        elevation missing at (3, 5)

    From Under the wall (3, 1)
      Horn (7, 1): blocked, needs camera height 5 (3 extra)
        ridge at (4, 1), elevation 138: 3 extra

    From Cave (3, 0)
      Dome (7, 5): blocked, needs camera height 6 (4 extra)
        ridge at (3.8, 1), elevation 133.6: 4 extra

The exit code is 0 for any report, 2 for a mistake in the input, and 3 if output was lost.

## Input
- **The grid** has a row of whole-number elevations on each line, separated by spaces. `?` marks
  one that's missing, and so does -9999 or any lower number, such as SRTM's -32768. It may begin
  with an ESRI ASCII grid header, whose `ncols` and `nrows` have to match. Its `NODATA_value`
  marks one more number as missing.
- **The trail and the summits** have `COLUMN ROW` and an optional name on each line. Both numbers
  count from 0 at the grid's top left, even if a header gives map coordinates.
- **The tripod height** is a whole number, 0 or more, in the elevations' unit.

Each option is given once. A command line that repeats one is refused, even with the same value.

The files are UTF-8, and a line ends with LF, CR LF, CR or any other Unicode line break. Blank
lines, and lines that begin with `#`, are skipped.

## Reading the report
Each grid square is two flat triangles, split from top left to bottom right. A sight line runs
straight from the camera to the ground at the summit, so the Earth's curve is left out. Each trail
point is listed once, under exactly the summits that it sees, and each other summit is one of these:

| Verdict | Meaning |
|-|-|
| blocked, needs camera height H | The line touches or enters the ground. H is the smallest whole height above the ground that works, and "extra" is what that adds to the tripod. |
| blocked, height unknown | Known ground is in the way, and an elevation along the line is missing too. So there's only a lower bound. |
| unknown | An elevation along the line is missing, and no known ground can be shown to block it. |

A ridge is an unbroken stretch of ground that reaches the sight line. Ridges are listed from the
camera outward, each with the extra height for that ridge alone. A ridge's position is where the
line crosses the edge that takes the greatest whole camera height to see over. If several take the
same whole height, it's the one nearest the camera, even if a later one takes a fraction more.

A ridge's position and elevation are shown to two decimal places, but verdicts and heights use exact
arithmetic.

"Elevation missing at" gives the column and row of a missing grid point that the ground under the
line depends on. A line names only one, though it may depend on more.

## Limits
- **Any other mark for a missing elevation,** such as -999 or 32767, is read as ground unless the
  header names it, and can give a view that isn't there.
- **Ground can't lie below -9998.** A grid that really goes so low has to be raised by a constant,
  which changes no verdict. Raise only the real elevations, and leave the marks as they are.
- **A number that doesn't fit in 64 bits is refused,** even if it's meant as a mark.
- **The Earth is flat.** Its real curve lifts the ground at the middle of a line by about 2 m on a
  10 km line, 50 m on a 50 km one and 200 m on a 100 km one. So a 100 m hill across 50 km of plain
  is called visible, though it's below the horizon.
- **Only the listed trail points are tried,** so a view between two of them is missed.
- **Every square is split from top left to bottom right.** The other diagonal could give another
  verdict.
- **A grid needn't end with a line break,** so one that's cut short inside its last number is
  accepted. Without `nrows`, so is one that's cut between rows.
- **Tabs in the trail and the summits are just spacing.** So if a spreadsheet's row has an empty
  coordinate and a name that begins with a number, that number is read as a coordinate.

## What's proved
**The grid** (src/grid_file.stet and src/main.stet):
- Whatever its header says, the grid that's surveyed has no ground at -9999 or lower. That such a
  number, or the header's mark, is read as missing in its own place is only tested.

**A sight line,** for any grid and tripod height (the claims are on `look`, in src/sight.stet):
- A summit is visible exactly when no elevation along the line is missing, and the line is strictly
  above the ground everywhere between its ends. That covers every rational fraction of the way, and
  not just the edge crossings that the program tests (src/visibility.stet).
- It's blocked exactly when both ends have elevations, and the line touches or enters known ground.
- A suggested camera height works, and no smaller whole number does. A blocked line gets one exactly
  when none of its elevations is missing. Otherwise, no height below the lower bound clears the
  known ground.
- Whatever really stands where elevations are missing, a visible summit would still be visible, and
  a blocked one still blocked (src/visibility.stet).
- A blocked line has at least one ridge, and the greatest of its ridges' heights is the suggested
  height, or the lower bound.
- Each ridge's position is on the line, between its ends, and has the elevation that's given. The
  ground there reaches the sight line, and the ridge's height is the smallest that clears that spot.
- A grid point that's said to be missing has no elevation, and the ground under the line depends on
  it.

**The survey** (src/survey.stet and src/main.stet):
- The code that words the report is given every trail point that was read, in order, each with those
  verdicts unchanged, for the grid, summits and tripod height on the command line.
- Each trail point is grouped under exactly the summits that it sees. No group is empty or repeated,
  those with the most summits come first, and each keeps its points in trail order.
- If a survey ends with exit code 0, its whole report was printed, and nothing else.

**Where the proofs stop.** Apart from the rule about the grid, they begin once the files have been
read, so an elevation counts as missing only if it was read as missing. They don't cover the wording
of the report, including its use of the groups and its rounding of ridges. They're about runs that
finish, and don't show that a valid input is accepted.

**Only tested:**
- The rest of reading the files, and the command line, including that a repeated option is refused.
- Where one ridge ends and the next begins, that none is left out, their order, and which spot each
  is listed by. Also which of a line's missing points is named. These, and the verdicts, are
  compared with a slow model on every line of random grids (src/sight_model.tests).
- That raising a grid by a constant changes no verdict.
- The report's text, its rounding, and the order of groups that have equally many summits.
  src/read_back.tests runs the command on random files, reads the report back, and compares all that
  it says with that model. Its grids are at most 6 by 6.
- Size. test/large.sh surveys 1,000 trail points and 10 summits on a grid of 3,601 by 3,601, which
  takes about 4 seconds and 180 MB.

**Checked at run time:** that numbers in the input fit in 64 bits, that no arithmetic overflows, and
that no index is out of range.
