# Reviews

## 2027-01-07, of commit 3c85c04
Two bugs, both in reading the files. I found none in the sight lines, the walk or the reports' text.

### Bugs, worst first
**1. A grid row that begins with a spreadsheet's `#N/A` vanishes, and gives a view that isn't
there.** Take this grid, with tabs or spaces, the trail `1 0 Hut`, the summit `1 2 Horn` and
`--tripod 2`:

    100  100 100
    #N/A 500 100
    100  100 100
    100  100 100

- Right: refuse the grid and name line 2, as happens when `#N/A` is in any other column. Or read it
  as `?`, which gives `blocked, needs camera height 801`, since a ridge of 500 stands in between.
- Seen: `In view: Horn (1, 2)`, with exit code 0 and no warning. `--walk` says `in view` too. The
  row is gone, and every later row has moved up by one. From `0 0` to `0 2`, straight over the
  missing elevation, it's also `In view`. `#NUM!` and `#VALUE!` do the same.
- Why it's a bug: README.md does say that a line that begins with `#` is skipped. But grids from
  spreadsheets are catered for, this is a row of elevations, and SPEC.md rules out both answers
  (NOTES.md rules 1 and 5). An `nrows` header catches it, but a spreadsheet has none. A trail line
  that begins with `#N/A` is lost in the same way.

**2. A surveyed elevation after a no-break space is ignored without a word.** Text that's copied
from a web page or a PDF often has such a space, and the ticket is about copying the elevation in.

    printf '100 100 110 100 115\n' > grid
    printf '0 0 Hut\n' > trail
    printf '4 0 Horn\302\240@125\n' > summits
    tmp/main grid --trail trail --summits summits --tripod 2

- Right: `In view: Horn (4, 0) at 125`, or a refusal that names the line. On screen, this is the
  ticket's first case, `4 0 Horn @125`.
- Seen: `Horn @125 (4, 0): blocked, needs camera height 6 (4 extra)`, with exit code 0. That's the
  verdict for the grid's 115, under a label that shows 125. A walk says `hidden`. U+2003, U+202F and
  U+3000 do the same, and `@125.5` after a no-break space isn't refused.

### For the owner to decide
These follow README.md or NOTES.md, but could hurt a user. Each was tried with `--tripod 2`.
- **A summit that's surveyed 1 below the grid is never seen.** Across open ground,
  `100 100 100 100 3013` with `@3012` is "blocked at any height", and a walk doesn't say why. A map
  and a grid can easily differ by that much. This is NOTES.md's open question.
- **A surveyed summit whose own grid point is missing is never visible.** `100 100 100 100 ?` with
  `@3012` is "unknown". Elevation tiles often have their voids on sharp peaks.
- **Anything after the `@` word makes it part of the name.** `Horn @125 m`, `Horn @125 # map`,
  `Horn @ 125` and `Horn @1 250` all get the grid's verdict, with no warning. The ticket asks for
  that.
- **A walk's "easiest" and "Best" pass over missing elevations, and those lines don't say so.** With
  the rows `0 0 10 0 0` and `9 ? 10 0 0`, a walk from `0 0` to `0 1` for the summit `4 0` is
  "easiest at (0, 0) with camera height 21". If the `?` is really 0, then 12 works at (0, 1).
- **A place that's listed twice counts twice toward "Best",** so comparing two elevations for one
  peak gives it the weight of two peaks.

The limits that the owner has already settled are as README.md says. I saw `100 -999 100` and
`100 200 32767` give false views, a grid cut inside its last number give a wrong height, a mirrored
square change its verdict, a hill below the horizon called visible, and `1<tab><tab>2 Lakes` read
as (1, 2).

### What I tried
- An exact model of my own, on 3,000 random grids of up to 30 by 30, each with and without `--walk`.
  They had gaps, ties, a tripod of 0, and summits surveyed above, at and below the grid. All 6,000
  reports matched byte for byte.
- About 40 odd summit lines, 64-bit extremes, bad and repeated options, three kinds of line end,
  UTF-16 and Latin-1, a link, a pipe, a folder, a full disk, and a report given back as the trail.
- Size. On a rough 3,601 by 3,601 grid with 10 surveyed summits, 1,000 points took 2 s, and a walk
  of 3,601 waypoints took 13 s, each in 215 MB. On a 30 by 30 grid with 20 summits, 100,000 points
  took 2.5 s and 563 MB, and walking them took 19 s and 1.1 GB, for a report of 538 MB.

## 2027-01-07, a second review, of commit c250016
I found no new bug. The two above are still open, and I saw both again.

### For the owner to decide
These follow README.md or NOTES.md, but could hurt a user. Each was tried with `--tripod 2`, and
gave exit code 0 and no warning. The first three give a view that isn't there.
- **A space between thousands splits a spreadsheet's cell into two elevations.** With the row
  `1 100<tab>1 100<tab>1 900<tab>1 200`, the summit `3 0` is `In view` from `1 0`. Without the
  spaces, it's `blocked, needs camera height 1501`. This goes unnoticed if every row has equally
  many such numbers, as when the whole grid is above 1,000. An `ncols` header catches it, and a
  comma or a no-break space in a number is refused.
- **An empty cell vanishes from a grid of one column,** such as a profile, since it's a blank line.
  With the lines `100`, nothing, `100` and `100`, the summit `0 2` is `In view` from `0 0`, across
  the missing elevation. With `?` there it's `unknown`, and with two columns or `nrows` it's
  refused.
- **A trail or summits file that's cut short is accepted.** README.md gives that limit only for the
  grid. With 13 rows of `100`, except for `500` in row 5, the summit `0 0` needs a height of 961
  from `0 12 Hut`. Cut to `0 1`, that's another point, and it's `In view`. A cut `@` word is read
  as a lower elevation.
- **A walk's distances are wrong if the grid's cells aren't square,** even where the header says so.
  With `dx 20` and `dy 30`, going one column across and one row down is 50. It's 40 with
  `--walk 20`, and 60 with `--walk 30`. A one-second tile of the Alps has cells of about 21 by 31 m.
  The verdicts aren't affected. README.md's limits don't mention this.
- **"Best" counts the summit that I'm standing on.** Take the grid `40 40 0 0 0 100`, the summits
  `0 0 Knob` and `5 0 Horn`, and a walk from `4 0` to `0 0`. The best run is the top of the Knob,
  for "Knob + Horn", though no photograph from there shows both peaks.
- **A flat top can hide its own summit.** On `100 100 100 100 300 300`, from `0 0`, the summit `4 0`
  is in view, but `5 0` needs a height of 201, or 161 with `@310`. The ridge that's listed is the
  same peak's near edge, so the verdict turns on which of two equal points I choose.
- **A header's mark behind `#` is ignored.** With `# NODATA_value -999` above `100 -999 100`, the
  summit `2 0` is `In view` from `0 0`. A row of numbered column headings is read as ground, too.

### What I tried
- Long lines, since the first review's model stopped at 30 by 30. I compared 1,800 lines with an
  exact model of my own, on grids from 1 by 1,500 and 2,000 by 2 to 300 by 300. They had gaps,
  ground below sea level, grazed slopes and 63-bit elevations. Every verdict, ridge, rounded number
  and missing point matched, as did the lengths of 120 walks of 2,000 waypoints.
- Headers that are late, doubled, tabbed or fractional, wrapped rows, two files joined, 16 ways to
  write a number, and about 20 odd command lines. Names in other scripts, and with joiners,
  direction marks and terminal escapes. A walk of one step, a loop, and a grid given as the trail.
- One pipe named twice is refused, and a closed standard output exits with 3. A signal ends a long
  run at once, with no report. Replacing the grid during a run left the report the same.
- Size. A grid of 10,812 by 10,812 (584 MB) with 10 summits took 6 s for 200 points and 12 s for a
  walk, in 2.4 GB. On a 60 by 60 grid, 1,000 summits and 2,000 points made 1,512 groups in 3 s.
