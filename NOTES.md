# Notes

## Open questions about the spec
- **Should a row be refused if it has spaces between its elevations, and a tab only at its end?**
  `1 900<tab>` could be two elevations and a stray tab, or a spreadsheet's 1900 and an empty cell.
  The ticket refuses only a row with a tab between two elevations, so rule 16 is taken to leave this
  one out, and it's read as two. Refusing it would also refuse `100 100 100<tab>`.

## Rules that must always hold
1. I'm told that a summit is visible only if my sight line clears all the terrain on the way.
2. A sight line that just grazes the ground is blocked.
3. If my sight line does clear all the terrain, I'm told that the summit is visible.
4. The camera height that I'm given works, and no smaller whole number does.
5. If an elevation along the line is missing, I'm never told that the summit is visible, or that
   some height will work.
6. Without `--walk`, each of my trail points is listed once, under exactly the summits that are
   visible from it.
7. If the ground under my sight line depends on an elevation of -9999 or lower, or on the header's
   mark, I'm never told that the summit is visible, or that some height will work.
8. If I get a report, it covers every file that I named.
9. A grid point that the report calls missing really is missing, and the ground under that sight
   line depends on it.
10. For each summit, every step of my walk is in exactly one stretch, and a stretch is in view
    exactly when the summit is visible from its steps.
11. The height given for a stretch in reach works at every one of its steps, is within my reach, and
    no smaller whole number works at them all.
12. Every summit named as best is visible from every step of that run, and no step of the walk sees
    more summits.
13. A surveyed elevation changes only the sight lines to its own summit. Every other summit's
    verdicts and heights stay as they were.
14. Giving a summit the elevation that the grid already has there changes none of its verdicts or
    heights.
15. If I get a report, no line was skipped except a comment or a blank line, and no blank line that
    could be an empty cell moved an elevation.
16. If I get a report, each cell of a row that's separated by tabs was read as one elevation, in its
    own column.
17. The kind of space before a summit's `@` never changes the report.

## Other rules
- An elevation is "along a line" if the ground under the line depends on it. A line that runs along
  an edge, or through a grid point, doesn't depend on the corners to either side.
- Only one missing grid point is named for a line: the trail point, or else the summit, or else one
  at the first crossing without ground, counting from the camera. If that crossing depends on two,
  it's the one nearer the grid's top left. With an end missing, no ridge is listed, unless that end
  is a summit with a surveyed elevation.
- A surveyed elevation doesn't fill in a missing grid point. The ground next to the summit still
  depends on that point, so the summit is never visible, though known ground can block it.
- A summit that's surveyed below the grid is blocked at any height even if an elevation on the way
  is missing, and no ridge or missing point is listed. From a trail point that has no elevation,
  it's unknown, as every summit is.
- A surveyed elevation is never a mark for a missing one, even if it's -9999 or the header's mark.
  It's printed as a plain number, so `@+050` is shown as `at 50`.
- The spaces before an `@` are those that Unicode calls white space. A character with no width, such
  as U+200B, isn't one, so it makes the `@` part of the name.
- A grid whose header gives two different values for `ncols`, `nrows` or `NODATA_value` is refused.
- Tabs may separate a grid's elevations, but a grid is refused if they leave an empty cell before an
  elevation, as a leading tab, two tabs together or a line of only tabs does.
- A tripod height of 0 is allowed. From there, a line to the ground at a neighboring grid point
  lies on the ground, so it's blocked. That ridge is listed by the line's middle.
- A summit is visible from its own grid point at any height, unless the grid has no elevation there,
  or the summit is surveyed below it.
- A walk's distance that's exactly halfway between two whole numbers is printed as the greater.
- A waypoint that's skipped gives no name to its step, even if the one before it has none. A step
  that only passes over a waypoint's place has no name either.
