# Summit Viewpoint Finder

Finds the points on a trail from which each summit clears every ridge. Where one doesn't, it lists
the blocking ridges and the camera height that's needed to see over them. It can also
[walk the trail](#walking-the-trail), and show where each summit comes into view.

    stet build
    tmp/main example/grid.txt --trail example/trail.txt --summits example/summits.txt --tripod 2

That prints:

    VIEWPOINTS at a tripod height of 2

    In view: Horn (7, 1) + Dome (7, 5)
      Meadow (0, 3)
      Notch (4, 3)

    In view: Dome (7, 5)
      Under the wall (3, 1)

    In view: Horn (7, 1)
      Cave (3, 0)

    No summit in view
      Car park (0, 6), unknown for Horn (7, 1) and Dome (7, 5)

    OBSTRUCTIONS

    From Car park (0, 6)
      Horn (7, 1): unknown
        elevation missing at (3, 5)
      Dome (7, 5): unknown
        elevation missing at (3, 5)

    From Under the wall (3, 1)
      Horn (7, 1): blocked, needs camera height 5 (3 extra)
        ridge at (4, 1), elevation 138: 3 extra

    From Cave (3, 0)
      Dome (7, 5): blocked, needs camera height 6 (4 extra)
        ridge at (3.8, 1), elevation 133.6: 4 extra

The exit code is 0 for any report, 2 for a mistake in the input, and 3 if output was lost.

## Input
- **The grid** has a row of whole-number elevations on each line, separated by spaces or tabs. `?`
  marks one that's missing, and so does -9999 or any lower number, such as SRTM's -32768. It may
  begin with an ESRI ASCII grid header, whose `ncols` and `nrows` have to match. Its `NODATA_value`
  marks one more number as missing. That value alone may end with a decimal point and one or more
  zeros, as in `-9999.0`.
  - A row with a tab between two elevations is refused if spaces alone separate two others, as
    when a spreadsheet writes 1900 as `1 900`. Spaces beside a tab are fine.
  - In a grid of one column with no `nrows`, a blank line anywhere before the last elevation is
    refused, since it could be an empty cell.
- **The trail and the summits** have `COLUMN ROW` and an optional name on each line. Both numbers
  count from 0 at the grid's top left, even if a header gives map coordinates. A summit's line may
  end with its [surveyed elevation](#giving-a-summit-its-surveyed-elevation), as in `@3012`.
- **The tripod height** is a whole number, 0 or more, in the elevations' unit.
- **`--walk SPACING`** is the distance between neighboring columns or rows, in any unit. It's a
  whole number from 1 to 1000000.
- **`--reach HEIGHT`** is how high the camera can be lifted on a walk, so it needs `--walk`. It's a
  whole number, no less than the tripod height, which is its default.

Each option is given once. A command line that repeats one is refused, even with the same value.

The files are UTF-8, and a line ends with LF, CR LF, CR or any other Unicode line break. Comments
are skipped, and so are blank lines, except as above. A comment is a line that begins with `#` and
then a space, a tab or the line's end, and it may be indented. Any other line that begins with `#`,
such as a spreadsheet's `#N/A`, is refused.

## Reading the report
Each grid square is two flat triangles, split from top left to bottom right. A sight line runs
straight from the camera to the ground at the summit, or to its surveyed elevation, so the Earth's
curve is left out. Each trail point is listed once, under exactly the summits that it sees, and each
other summit is one of these:

| Verdict | Meaning |
|-|-|
| blocked, needs camera height H | The line touches or enters the ground. H is the smallest whole height above the ground that works, and "extra" is what that adds to the tripod. |
| blocked, height unknown | Known ground is in the way, and an elevation along the line is missing too. So there's only a lower bound. |
| blocked at any height | The summit's surveyed elevation is below the grid's, so the line ends underground. |
| unknown | An elevation along the line is missing, and no known ground can be shown to block it. |

A ridge is an unbroken stretch of ground that reaches the sight line. Ridges are listed from the
camera outward, each with the extra height for that ridge alone. A ridge's position is where the
line crosses the edge that takes the greatest whole camera height to see over. If several take the
same whole height, it's the one nearest the camera, even if a later one takes a fraction more.

A ridge's position and elevation are shown to two decimal places, but verdicts and heights use exact
arithmetic.

"Elevation missing at" gives the column and row of a missing grid point that the ground under the
line depends on. A line names only one, though it may depend on more.

## Walking the trail
`--walk` joins the trail's points, in order, by straight legs, and looks from each step along them.

    tmp/main example/grid.txt --trail example/trail.txt --summits example/summits.txt --tripod 2 \
      --walk 30 --reach 5

That prints this report in place of the other:

    WALK of length 307 at a tripod height of 2, reaching 5

    Horn (7, 1)
      0, Car park (0, 6): unknown
      30-244, (0, 5) to (4, 2): in view
      277, Under the wall (3, 1): in reach with camera height 5
      307, Cave (3, 0): in view

    Dome (7, 5)
      0-60, Car park (0, 6) to (0, 4): unknown
      90-277, Meadow (0, 3) to Under the wall (3, 1): in view
      307, Cave (3, 0): hidden, easiest at Cave (3, 0) with camera height 6

    Best: 90-244, Meadow (0, 3) to (4, 2): Horn (7, 1) + Dome (7, 5)

The first step is the first waypoint. A leg has as many more as the larger of its changes in column
and in row. They're evenly spaced along it, and each is moved to the nearest grid point, with halves
going to the greater coordinate. A waypoint in the same place as the one before is skipped.
Distances are from the start, along the straight legs, ignoring elevation, and are printed to the
nearest whole number.

Each summit's stretches are in walking order. A stretch is a run of steps of one of these kinds:

| Kind | Meaning |
|-|-|
| in view | The summit is visible from the tripod. |
| in reach | It's blocked, but a height up to the reach works. The height that's given is the smallest that works at every step of the stretch. |
| hidden | Known ground blocks it even at the reach. The easiest step has the smallest height that's known to work, and is the earliest on a tie. If every step's line has a missing elevation, it's "hidden, height unknown". |
| hidden at any height | The summit's surveyed elevation is below the grid's. |
| unknown | An elevation along the line is missing, and no known ground can be shown to block it at the reach. |

"Best" is the run of steps that all see the same summits from the tripod, with the most summits,
then the most steps, then the earliest.

## Giving a summit its surveyed elevation
A grid rounds off a sharp peak. To look at its real tip, end the summit's line with `@` and a whole
number in the grid's unit, which may be negative:

    7 1 Great Horn @3012
    7 5 @2870

Sight lines to that summit then end at that elevation, with or without `--walk`, and the reports
call these two `Great Horn (7, 1) at 3012` and `(7, 5) at 2870`. Each line stands alone, so one
place can be listed twice, with different elevations.

A last word that begins with `@` and isn't such a number is refused. Any earlier word with an `@` is
part of the name, as is any in the trail. In a summit's line, any run of Unicode spaces directly
before an `@`, such as a web page's no-break space, counts as a plain space. Elsewhere a name keeps
them, and a number that has one is refused.

The ground stays as the grid gives it. So a tip hides no other summit, and doesn't fill in a missing
grid point. An elevation that's below the grid's puts the summit underground, where no camera sees
it. The report then says so, in place of any ridges:

      Horn (7, 1) at 185: blocked at any height
        the summit is below the grid's ground there, elevation 190

To look at the grid's own summit there, leave out the `@` word.

## Limits
- **Any other mark for a missing elevation,** such as -999 or 32767, is read as ground unless the
  header names it, and can give a view that isn't there.
- **A header line in a comment is ignored,** so `# NODATA_value -999` marks nothing. A row of
  numbered headings is read as ground.
- **Ground can't lie below -9998.** A grid that really goes so low has to be raised by a constant,
  which changes no verdict. Raise only the real elevations, including any surveyed ones, and leave
  the marks as they are.
- **A number that doesn't fit in 64 bits is refused,** even if it's meant as a mark.
- **The Earth is flat.** Its real curve lifts the ground at the middle of a line by about 2 m on a
  10 km line, 50 m on a 50 km one and 200 m on a 100 km one. So a 100 m hill across 50 km of plain
  is called visible, though it's below the horizon.
- **Without `--walk`, only the listed trail points are tried,** so a view between two of them is
  missed.
- **On a walk, the ground between steps isn't tried.** A view that opens only between two steps is
  missed, and a summit may drop out of sight between two steps of a stretch that's in view.
- **A walk's distances are added up to 64 binary places.** An exact half is always rounded up, but
  one that's above a half by less than 2^-64 for each leg so far may be rounded down.
- **A walk's distances assume square cells,** whatever the header says.
- **"Best" counts a summit that you're standing on,** and counts one twice if it's listed twice.
- **A flat top's near edge can hide a summit that's placed behind it.**
- **Every square is split from top left to bottom right.** The other diagonal could give another
  verdict.
- **A grid needn't end with a line break,** so one that's cut short inside its last number is
  accepted. Without `nrows`, so is one that's cut between rows.
- **A trail or summits file that's cut short may be accepted,** with fewer points, or with another
  coordinate or elevation on its last line.
- **A row whose first cell is a lone `#` is a comment,** even if it came from a spreadsheet.
- **In a row with no tab between its elevations, `1 900` is two of them.** So turn off the space
  between thousands before you copy a single column, or cells that are separated by spaces.
- **Tabs in the trail and the summits are just spacing.** So if a spreadsheet's row has an empty
  coordinate and a name that begins with a number, that number is read as a coordinate. A space
  between thousands splits a coordinate there too.

## What's proved
Below, a summit is "visible" or "seen", and a height "works", only if that's known. A line with a
missing elevation never counts, even if it's really clear. So where the grid has gaps, a walk may
have an easier step, or one that sees more summits, than the one that's named.

**The grid** (src/grid_file.stet and src/main.stet):
- Whatever the header says, no number of -9999 or lower is used as ground. That such a number, or
  the header's mark, is read as missing in its own place is only tested.

**A sight line,** for any grid, tripod height and surveyed elevation (the claims are on `look`, in
src/sight.stet):
- A summit is visible exactly when no elevation along the line is missing, and the line is strictly
  above the ground everywhere between its ends. That covers every rational fraction of the way, and
  not just the edge crossings that the program tests (src/visibility.stet). From its own grid point,
  it's visible exactly when that has an elevation, and the summit isn't surveyed below it.
- It's blocked exactly when the line touches, enters or ends below known ground. Both of its ends
  need an elevation for that, and the summit's may be a surveyed one.
- It's blocked at any height exactly when the trail point has an elevation, and the summit is
  surveyed below the grid's. If no elevation along it is missing, such a line really does meet the
  ground before its end, however high the camera is (src/visibility.stet).
- Every other blocked line gets a suggested camera height, unless an elevation along it is missing.
  That height works, and no smaller whole number does.
- If one is missing, the line gets a lower bound instead ("at least 3 extra"), which is the smallest
  whole height that clears the known ground.
- Whatever really stands where elevations are missing, a visible summit would still be visible, and
  a blocked one still blocked (src/visibility.stet).
- A line with a suggested height or a lower bound has a ridge that needs just that height, and none
  that needs more.
- Each ridge's position is on the line, between its ends, and has the elevation that's given. The
  ground there reaches the sight line, and the ridge's height is the smallest that clears that spot.
- A grid point that's said to be missing has no elevation, and the ground under the line depends on
  it.
- Giving a summit the grid's own elevation changes no line's verdict, suggested height or lower
  bound. That its ridges and the missing point that's named stay the same too is only tested.

**The viewpoints,** without `--walk` (src/survey.stet and src/main.stet):
- The code that words the report is given every trail point that was read, in order, each with those
  verdicts unchanged, for the grid, summits and tripod height on the command line.
- Each trail point is grouped under exactly the summits that it sees. No group is empty or repeated,
  those with the most summits come first, and each keeps its points in trail order.
- A summit's verdicts, ridges and heights don't depend on any other summit or its surveyed
  elevation. Nor do its stretches on a walk (src/walk.stet).
- With or without `--walk`, exit code 0 means that the whole report was printed, and nothing else.

**A walk** (src/route.stet, src/walk.stet and src/main.stet):
- It starts at the first waypoint, ends at the last one's place, and has a step with the place and
  name of each waypoint that isn't skipped. Each step is a neighbor of the one before.
- Each leg has the number of steps that's given above, at the nearest grid points. That the walk is
  just those legs, in the trail's order, is only tested.
- For each summit, every step is in exactly one stretch, and is of that stretch's kind. So a stretch
  is in view exactly when the summit is visible from its steps. The stretches are in walking order,
  and each is as long as it can be.
- The height for a stretch in reach works at all of its steps and is within the reach, and no
  smaller whole number works at them all.
- A hidden stretch has an easiest step exactly when some height works at one of its steps. The
  height works there, no smaller one works anywhere in the stretch, and it works at no earlier step.
- Each step of the best run sees exactly the summits that are named, and no step of the walk sees
  more. There's a best run exactly when some step sees a summit.
- The code that words the report is given those steps, stretches and best run, for the files,
  spacing and heights on the command line.

**Where the proofs stop.** Apart from the rule about the grid, they begin once the files have been
read. So a file that's misread, in one of the ways under [Limits](#limits) or by a slip that the
tests miss, can still give a wrong verdict. The proofs don't cover how the results are written into
either report, including the groups and the rounding of ridges. They're about runs that finish, and
don't show that a valid input is accepted.

**Only tested:**
- That no line is skipped except a comment or a blank one (src/input.tests), that each cell between
  tabs is one elevation in its own column, and that an empty cell moves none (src/grid_file.tests).
  Also that the kind of space before a summit's `@` changes nothing (src/places.tests).
- The rest of reading the files, including a summit's `@` word, and the command line, including that
  a repeated option is refused.
- Where one ridge ends and the next begins, that none is left out, their order, and which spot each
  is listed by. Also which of a line's missing points is named. These, and the verdicts, are
  compared with a slow model on every line of random grids (src/sight_model.tests).
- That raising a grid by a constant changes no verdict.
- The report's text, its rounding, and the order of groups that have equally many summits.
  src/read_back.tests runs the command on random files, reads the report back, and compares all that
  it says with that model. Its grids are at most 6 by 6.
- A walk's distances, that only waypoints' steps have names, that the best run is the longest and
  then the earliest of those with the most summits, and the text of its report.
  src/walk_model.tests compares whole reports of random walks with a slow model's, on grids of up to
  6 by 6.
- Size. test/large.sh surveys 1,000 trail points and 10 summits on a grid of 3,601 by 3,601, which
  takes about 4 seconds and 180 MB. It also walks 3,601 steps there, which takes about 7 seconds and
  no more memory. It does both with surveyed elevations too.

**Checked at run time:** that numbers in the input fit in 64 bits, that no arithmetic overflows, and
that no index is out of range.
