# Summit Viewpoint Finder

This command tells a landscape photographer where a peak comes into view, before the hike. You give
it a grid of elevations, the points of a trail, some summits and the height of your tripod. It lists
the points from which each summit clears every ridge. Where a summit is hidden, it gives the ridges
that are in the way, and the camera height that would see over them.

It can also [walk the trail](#walking-the-trail) between your points. Before you plan a trip by it,
read its [limits](#limits), and [what's proved and what's only tested](#whats-proved).

## An example
The command reads three text files. The grid, example/grid.txt, has a row of elevations on each
line, with `?` where one is missing:

    # Elevations in meters. A wall runs down column 4, with a notch at row 3.
    100 102 106 118 135 120 130 160 150
    100 101 104 116 138 122 140 190 160
     99 100 103 112 130 118 132 160 150
     98  99 101 105 110 112 120 130 128
     98  99 102 110 128 116 126 150 146
     97  98 103   ? 134 120 138 175 155
     97  98 104 116 132 118 128 150 144

The trail, example/trail.txt, gives each point's column, row and name. Columns and rows count from 0
at the grid's top left:

    # column row name
    0 6 Car park
    0 3 Meadow
    4 3 Notch
    3 1 Under the wall
    3 0 Cave

The summits, in example/summits.txt, are written in the same way:

    # column row name
    7 1 Horn
    7 5 Dome

From the project's folder, build the command, and run it for a tripod that's 2 meters high:

    stet build
    tmp/main example/grid.txt --trail example/trail.txt --summits example/summits.txt --tripod 2

That prints:

    VIEWPOINTS at a tripod height of 2

    In view: Horn (7, 1) + Dome (7, 5)
      Meadow (0, 3)
      Notch (4, 3)

    In view: Dome (7, 5)
      Under the wall (3, 1)

    In view: Horn (7, 1)
      Cave (3, 0)

    No summit in view
      Car park (0, 6), unknown for Horn (7, 1) and Dome (7, 5)

    OBSTRUCTIONS

    From Car park (0, 6)
      Horn (7, 1): unknown
        elevation missing at (3, 5)
      Dome (7, 5): unknown
        elevation missing at (3, 5)

    From Under the wall (3, 1)
      Horn (7, 1): blocked, needs camera height 5 (3 extra)
        ridge at (4, 1), elevation 138: 3 extra

    From Cave (3, 0)
      Dome (7, 5): blocked, needs camera height 6 (4 extra)
        ridge at (3.8, 1), elevation 133.6: 4 extra

So both summits can be seen from the Meadow and the Notch. From the Cave, the Dome needs a camera
that's 6 meters above the ground. The program can't tell what the Car park sees, since its lines
cross the missing elevation.

The exit code is 0 for any report, 2 for a mistake in the input, and 3 if output was lost.

## Reading the report
Each grid square is two flat triangles, split from top left to bottom right. A sight line runs
straight from the camera to the ground at the summit, or to its surveyed elevation, so the Earth's
curve is left out. Each trail point is listed once, under exactly the summits that it sees, and each
other summit is one of these:

| Verdict | Meaning |
|-|-|
| blocked, needs camera height H | The line touches or enters the ground. H is the smallest whole height above the ground that works, and "extra" is what that adds to the tripod. |
| blocked, height unknown | Known ground is in the way, and an elevation along the line is missing too. So there's only a lower bound. |
| blocked at any height | The summit's surveyed elevation is below the grid's, so the line ends underground. |
| unknown | An elevation along the line is missing, and no known ground can be shown to block it. |

A summit is visible from its own grid point at any height, unless the grid has no elevation there,
or the summit is surveyed below it.

A ridge is an unbroken stretch of ground that reaches the sight line. Ridges are listed from the
camera outward, each with the extra height for that ridge alone. A ridge's position is where the
line crosses the edge that takes the greatest whole camera height to see over. If several take the
same whole height, it's the one nearest the camera, even if a later one takes a fraction more.

A ridge's position and elevation are shown to two decimal places, but verdicts and heights use exact
arithmetic.

"Elevation missing at" gives the column and row of a missing grid point that the ground under the
line depends on. A line names only one, though it may depend on more.

## Walking the trail
`--walk` joins the trail's points, in order, by straight legs, and looks from each step along them.

    tmp/main example/grid.txt --trail example/trail.txt --summits example/summits.txt --tripod 2 \
      --walk 30 --reach 5

That prints this report in place of the other:

    WALK of length 307 at a tripod height of 2, reaching 5

    Horn (7, 1)
      0, Car park (0, 6): unknown
      30-244, (0, 5) to (4, 2): in view
      277, Under the wall (3, 1): in reach with camera height 5
      307, Cave (3, 0): in view

    Dome (7, 5)
      0-60, Car park (0, 6) to (0, 4): unknown
      90-277, Meadow (0, 3) to Under the wall (3, 1): in view
      307, Cave (3, 0): hidden, easiest at Cave (3, 0) with camera height 6

    Best: 90-244, Meadow (0, 3) to (4, 2): Horn (7, 1) + Dome (7, 5)

The first step is the first waypoint. A leg has as many more as the larger of its changes in column
and in row. They're evenly spaced along it, and each is moved to the nearest grid point, with halves
going to the greater coordinate. A waypoint in the same place as the one before is skipped.
Distances are from the start, along the straight legs, ignoring elevation, and are printed to the
nearest whole number.

Each summit's stretches are in walking order. A stretch is a run of steps of one of these kinds:

| Kind | Meaning |
|-|-|
| in view | The summit is visible from the tripod. |
| in reach | It's blocked, but a height up to the reach works. The height that's given is the smallest that works at every step of the stretch. |
| hidden | Known ground blocks it even at the reach. The easiest step has the smallest height that's known to work, and is the earliest on a tie. If every step's line has a missing elevation, it's "hidden, height unknown". |
| hidden at any height | The summit's surveyed elevation is below the grid's. |
| unknown | An elevation along the line is missing, and no known ground can be shown to block it at the reach. |

"Best" is the run of steps that all see the same summits from the tripod, with the most summits,
then the most steps, then the earliest.

## Giving a summit its surveyed elevation
A grid rounds off a sharp peak. To look at its real tip, end the summit's line with `@` and a whole
number in the grid's unit, which may be negative:

    7 1 Great Horn @3012
    7 5 @2870

Sight lines to that summit then end at that elevation, with or without `--walk`, and the reports
call these two `Great Horn (7, 1) at 3012` and `(7, 5) at 2870`. Each line stands alone, so one
place can be listed twice, with different elevations.

A last word that begins with `@` and isn't such a number is refused. Any earlier word with an `@` is
part of the name, as is any in the trail. In a summit's line, any run of Unicode spaces directly
before an `@`, such as a web page's no-break space, counts as a plain space. Elsewhere a name keeps
them, and a number that has one is refused.

The ground stays as the grid gives it. So a tip hides no other summit, and doesn't fill in a missing
grid point. An elevation that's below the grid's puts the summit underground, where no camera sees
it. The report then says so, in place of any ridges:

      Horn (7, 1) at 185: blocked at any height
        the summit is below the grid's ground there, elevation 190

To look at the grid's own summit there, leave out the `@` word.

## The files and options in full
- **The grid** has a row of whole-number elevations on each line, separated by spaces or tabs. `?`
  marks one that's missing, and so does -9999 or any lower number, such as SRTM's -32768. It may
  begin with an ESRI ASCII grid header, whose `ncols` and `nrows` have to match. Its `NODATA_value`
  marks one more number as missing. That value alone may end with a decimal point and one or more
  zeros, as in `-9999.0`.
  - A row with a tab between two elevations is refused if spaces alone separate two others, as
    when a spreadsheet writes 1900 as `1 900`. Spaces beside a tab are fine.
  - In a grid of one column with no `nrows`, a blank line anywhere before the last elevation is
    refused, since it could be an empty cell.
- **The trail and the summits** have `COLUMN ROW` and an optional name on each line. Both numbers
  count from 0 at the grid's top left, even if a header gives map coordinates. A summit's line may
  end with its [surveyed elevation](#giving-a-summit-its-surveyed-elevation), as in `@3012`.
- **The tripod height** is a whole number, 0 or more, in the elevations' unit.
- **`--walk SPACING`** is the distance between neighboring columns or rows, in any unit. It's a
  whole number from 1 to 1000000.
- **`--reach HEIGHT`** is how high the camera can be lifted on a walk, so it needs `--walk`. It's a
  whole number, no less than the tripod height, which is its default.

Each option is given once. A command line that repeats one is refused, even with the same value.

The files are UTF-8, and a line ends with LF, CR LF, CR or any other Unicode line break. Comments
are skipped, and so are blank lines, except as above. A comment is a line that begins with `#` and
then a space, a tab or the line's end, and it may be indented. Any other line that begins with `#`,
such as a spreadsheet's `#N/A`, is refused.

## Limits
### You may be promised a view that isn't there
- **The program takes the Earth to be flat.** Its real curve lifts the ground at the middle of a
  line by about 2 m on a 10 km line, 50 m on a 50 km one and 200 m on a 100 km one. So a 100 m hill
  across 50 km of plain is called visible, though it's below the horizon.
- **An unfamiliar mark for a missing elevation is read as ground.** If your grid uses one that's
  above -9999, such as -999 or 32767, name it in the header with `NODATA_value`. A header line in a
  comment is ignored, so `# NODATA_value -999` marks nothing.
- **Every square is split from top left to bottom right.** The other diagonal could give another
  verdict.
- **On a walk, the ground between steps isn't tried.** A summit may drop out of sight between two
  steps of a stretch that's in view.
- **"Best" can overstate a view.** It counts a summit that you're standing on, and counts one twice
  if it's listed twice.

### A file may be misread without a warning
Any of these can give a false view too.
- **In a row with no tab between its elevations, `1 900` is two of them.** That holds even if the
  row ends with a tab. So turn off the space between thousands before you copy a single column, or
  cells that are separated by spaces.
- **Tabs in the trail and the summits are just spacing.** So if a spreadsheet's row has an empty
  coordinate and a name that begins with a number, that number is read as a coordinate. A space
  between thousands splits a coordinate there too.
- **A row of numbered headings is read as ground.**
- **A row whose first cell is a lone `#` is a comment,** even if it came from a spreadsheet.
- **A grid that's cut short may be accepted.** It needn't end with a line break, so a cut inside its
  last number goes unnoticed. Without `nrows`, so does a cut between rows.
- **A trail or summits file that's cut short may be accepted,** with fewer points, or with another
  coordinate or elevation on its last line.

### You may miss a view that is there
- **Only some places are tried.** Without `--walk`, a view between two of the listed trail points is
  missed. With it, a view that opens only between two steps is missed.
- **A line with a missing elevation never counts as a view,** even if it's really clear. So where
  the grid has gaps, a walk may have an easier step, or one that sees more summits, than the one
  that's named.
- **A flat top's near edge can hide a summit that's placed behind it.**

### Distances and extreme numbers
- **A walk's distances assume square cells,** whatever the header says.
- **Ground can't lie below -9998.** A grid that really goes so low has to be raised by a constant,
  which changes no verdict. Raise only the real elevations, including any surveyed ones, and leave
  the marks as they are.
- **A number that doesn't fit in 64 bits is refused,** even if it's meant as a mark.
- **A walk's distances are added up to 64 binary places.** An exact half is always rounded up, but
  one that's above a half by less than 2^-64 for each leg so far may be rounded down.

## What's proved
**In short, the verdicts and the camera heights are proved right for the files as they were read.
Reading the files and writing the results into the report are only tested.**

So a file that's misread, in one of the ways under [Limits](#limits) or by a slip that the tests
miss, can still give a wrong verdict. The proofs are about runs that finish, and don't show that a
valid input is accepted. They call a summit visible, or say that a height works, only where no
elevation along the line is missing.

### Proved for every input
**A sight line** (src/sight.stet and src/visibility.stet)
- From another grid point, a summit is visible exactly when the line is strictly above known ground
  at every rational fraction of the way, and doesn't end underground. If both ends have an
  elevation, it's blocked exactly when the line touches, enters or ends below known ground.
- A suggested height works, and no smaller whole number does. A lower bound is the smallest that
  clears the known ground.
- From a point that has an elevation, a summit is blocked at any height exactly when it's surveyed
  below the grid, whatever is missing on the way.
- No value of a missing elevation could change a verdict of visible or blocked.
- The spot that's given for a ridge is on the line and reaches it. It has the elevation that's
  given, and takes just the ridge's height to see over.
- Each point that's called missing really is, and the ground under the line depends on it.
- A summit's results don't depend on the other summits. Giving it the grid's own elevation changes
  no verdict or height.

**The viewpoints** (src/survey.stet)
- Each trail point is in just one group, under exactly the summits that it sees. The groups with the
  most summits come first, and each keeps its points in trail order.

**A walk** (src/route.stet, src/stretches.stet and src/walk.stet)
- It goes from the first waypoint to the last by neighboring grid points, and has a step at each
  waypoint that isn't skipped. Each leg has the right steps.
- For each summit, every step is in exactly one stretch, of the right kind. The heights in reach and
  the easiest steps are as [described above](#walking-the-trail).
- Each step of the best run sees exactly the summits that are named, and no step sees more.

**The command** (src/main.stet and src/grid_file.stet)
- The code that words the report gets those results for the files and options that you gave. Exit
  code 0 means that its whole text was printed, and nothing else.
- No number of -9999 or lower in the grid is used as ground.

### Only tested
- Apart from the rule about -9999, reading the files and the command line is only tested. That
  includes the header's mark, comments, empty cells, a summit's `@` word and repeated options.
- Where a ridge begins and ends, which spot it's listed by, that none is left out and that they're
  in order are compared with a slow model, on random grids of up to 6 by 6. So is the choice of
  which missing point to name.
- Both reports are compared with slow models on such grids too. That covers their text, their
  rounding, the order of groups that tie, the order of a walk's legs, its distances and its steps'
  names, and how a tie for the best run is settled.
- Raising a grid by a constant is tested to change no verdict. Giving a summit the grid's own
  elevation is tested to change no ridge, and no missing point that's named.
- test/large.sh uses 10 summits on a grid of 3,601 by 3,601. Surveying 1,000 trail points there
  takes about 4 seconds and 180 MB, and walking 3,601 steps takes about 7 seconds and no more
  memory.

As it runs, the program checks that no arithmetic overflows and that no index is out of range.
`stet prove --thorough` checks the proofs, and `stet test --thorough --scripts` runs the tests.
