# Notes

## Rules that must always hold
1. I'm told that a summit is visible exactly when my sight line is known to clear all the terrain on
   the way. A line that just grazes the ground is blocked.
2. The camera height that I'm given works, and no smaller whole number does. For a stretch in reach,
   it's the smallest that works at every step, and it's within my reach.
3. If an elevation along my sight line is missing, I'm never told that the summit is visible, or
   that some height will work. That goes for a `?`, a number of -9999 or lower, and the header's
   mark.
4. A grid point that the report calls missing really is missing, and the ground under that sight
   line depends on it.
5. Without `--walk`, each of my trail points is listed once, under exactly the summits that are
   visible from it.
6. For each summit, every step of my walk is in exactly one stretch, and a stretch is in view
   exactly when the summit is visible from its steps.
7. Every summit named as best is visible from every step of that run, and no step of the walk sees
   more summits.
8. A surveyed elevation affects only the sight lines to its own summit. If it's the elevation that
   the grid already has there, it changes none of that summit's verdicts or heights either.
9. If I get a report, it covers every file that I named, and no line was skipped except a comment or
   a blank line.
10. If I get a report, each cell of a row that's separated by tabs was read as one elevation, in its
    own column, and no blank line that could be an empty cell moved an elevation.
11. The kind of space before a summit's `@` never changes the report.

## Other rules
**Reading the files**
- A grid whose header gives two different values for `ncols`, `nrows` or `NODATA_value` is refused.
- A grid is refused if its tabs leave an empty cell before an elevation, as a leading tab, two tabs
  together or a line of only tabs does.
- A surveyed elevation is never a mark for a missing one, even if it's -9999 or the header's mark.
  It's printed as a plain number, so `@+050` is shown as `at 50`.
- The spaces before an `@` are those that Unicode calls white space. A character with no width, such
  as U+200B, isn't one, so it makes the `@` part of the name.

**Sight lines**
- An elevation is "along a line" if the ground under the line depends on it. A line that runs along
  an edge, or through a grid point, doesn't depend on the corners to either side.
- The missing grid point that's named for a line is the trail point, or else the summit, or else one
  at the first crossing without ground, counting from the camera. If that crossing depends on two,
  it's the one nearer the grid's top left.
- From a trail point that has no elevation, every summit is unknown, and no ridge is listed. The
  same goes for a summit that has no elevation in the grid, unless it has a surveyed one. Known
  ground can then block it, though it's never visible.
- For a summit that's blocked at any height, no missing point is listed, even if there's one on the
  way.
- From a tripod height of 0, a line to the ground at a neighboring grid point lies on the ground, so
  it's blocked. That ridge is listed by the line's middle.

**Walks**
- A waypoint that's skipped gives no name to its step, even if the one before it has none. A step
  that only passes over a waypoint's place has no name either.
