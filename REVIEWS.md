# Reviews

## 2027-01-07, of commit 3c85c04
Two bugs, both in reading the files. I found none in the sight lines, the walk or the reports' text.

### Bugs, worst first
**1. A grid row that begins with a spreadsheet's `#N/A` vanishes, and gives a view that isn't
there.** Take this grid, with tabs or spaces, the trail `1 0 Hut`, the summit `1 2 Horn` and
`--tripod 2`:

    100  100 100
    #N/A 500 100
    100  100 100
    100  100 100

- Right: refuse the grid and name line 2, as happens when `#N/A` is in any other column. Or read it
  as `?`, which gives `blocked, needs camera height 801`, since a ridge of 500 stands in between.
- Seen: `In view: Horn (1, 2)`, with exit code 0 and no warning. `--walk` says `in view` too. The
  row is gone, and every later row has moved up by one. From `0 0` to `0 2`, straight over the
  missing elevation, it's also `In view`. `#NUM!` and `#VALUE!` do the same.
- Why it's a bug: README.md does say that a line that begins with `#` is skipped. But grids from
  spreadsheets are catered for, this is a row of elevations, and SPEC.md rules out both answers
  (NOTES.md rules 1 and 5). An `nrows` header catches it, but a spreadsheet has none. A trail line
  that begins with `#N/A` is lost in the same way.

**2. A surveyed elevation after a no-break space is ignored without a word.** Text that's copied
from a web page or a PDF often has such a space, and the ticket is about copying the elevation in.

    printf '100 100 110 100 115\n' > grid
    printf '0 0 Hut\n' > trail
    printf '4 0 Horn\302\240@125\n' > summits
    tmp/main grid --trail trail --summits summits --tripod 2

- Right: `In view: Horn (4, 0) at 125`, or a refusal that names the line. On screen, this is the
  ticket's first case, `4 0 Horn @125`.
- Seen: `Horn @125 (4, 0): blocked, needs camera height 6 (4 extra)`, with exit code 0. That's the
  verdict for the grid's 115, under a label that shows 125. A walk says `hidden`. U+2003, U+202F and
  U+3000 do the same, and `@125.5` after a no-break space isn't refused.

### For the owner to decide
These follow README.md or NOTES.md, but could hurt a user. Each was tried with `--tripod 2`.
- **A summit that's surveyed 1 below the grid is never seen.** Across open ground,
  `100 100 100 100 3013` with `@3012` is "blocked at any height", and a walk doesn't say why. A map
  and a grid can easily differ by that much. This is NOTES.md's open question.
- **A surveyed summit whose own grid point is missing is never visible.** `100 100 100 100 ?` with
  `@3012` is "unknown". Elevation tiles often have their voids on sharp peaks.
- **Anything after the `@` word makes it part of the name.** `Horn @125 m`, `Horn @125 # map`,
  `Horn @ 125` and `Horn @1 250` all get the grid's verdict, with no warning. The ticket asks for
  that.
- **A walk's "easiest" and "Best" pass over missing elevations, and those lines don't say so.** With
  the rows `0 0 10 0 0` and `9 ? 10 0 0`, a walk from `0 0` to `0 1` for the summit `4 0` is
  "easiest at (0, 0) with camera height 21". If the `?` is really 0, then 12 works at (0, 1).
- **A place that's listed twice counts twice toward "Best",** so comparing two elevations for one
  peak gives it the weight of two peaks.

The limits that the owner has already settled are as README.md says. I saw `100 -999 100` and
`100 200 32767` give false views, a grid cut inside its last number give a wrong height, a mirrored
square change its verdict, a hill below the horizon called visible, and `1<tab><tab>2 Lakes` read
as (1, 2).

### What I tried
- An exact model of my own, on 3,000 random grids of up to 30 by 30, each with and without `--walk`.
  They had gaps, ties, a tripod of 0, and summits surveyed above, at and below the grid. All 6,000
  reports matched byte for byte.
- About 40 odd summit lines, 64-bit extremes, bad and repeated options, three kinds of line end,
  UTF-16 and Latin-1, a link, a pipe, a folder, a full disk, and a report given back as the trail.
- Size. On a rough 3,601 by 3,601 grid with 10 surveyed summits, 1,000 points took 2 s, and a walk
  of 3,601 waypoints took 13 s, each in 215 MB. On a 30 by 30 grid with 20 summits, 100,000 points
  took 2.5 s and 563 MB, and walking them took 19 s and 1.1 GB, for a report of 538 MB.
