# Notes

## Open questions about the spec
None.

## Rules that must always hold
1. I'm told that a summit is visible only if my sight line clears all the terrain on the way.
2. A sight line that just grazes the ground is blocked.
3. If my sight line does clear all the terrain, I'm told that the summit is visible.
4. The camera height that I'm given works, and no smaller whole number does.
5. If an elevation along the line is missing, I'm never told that the summit is visible, or that
   some height will work.
6. Without `--walk`, each of my trail points is listed once, under exactly the summits that are
   visible from it.
7. If the ground under my sight line depends on an elevation of -9999 or lower, or on the header's
   mark, I'm never told that the summit is visible, or that some height will work.
8. If I get a report, it covers every file that I named.
9. A grid point that the report calls missing really is missing, and the ground under that sight
   line depends on it.
10. For each summit, every step of my walk is in exactly one stretch, and a stretch is in view
    exactly when the summit is visible from its steps.
11. The height given for a stretch in reach works at every one of its steps, is within my reach, and
    no smaller whole number works at them all.
12. Every summit named as best is visible from every step of that run, and no step of the walk sees
    more summits.

## Other rules
- An elevation is "along a line" if the ground under the line depends on it. A line that runs along
  an edge, or through a grid point, doesn't depend on the corners to either side.
- Only one missing grid point is named for a line: the trail point, or else the summit, or else one
  at the first crossing without ground, counting from the camera. If that crossing depends on two,
  it's the one nearer the grid's top left. With an end missing, no ridge is listed.
- A grid whose header gives two different values for `ncols`, `nrows` or `NODATA_value` is refused.
- Tabs may separate a grid's elevations, but a grid is refused if they leave an empty cell before an
  elevation, as a leading tab, two tabs together or a line of only tabs does.
- A tripod height of 0 is allowed. From there, a line to a neighboring grid point lies on the
  ground, so it's blocked. That ridge is listed by the line's middle.
- A summit is visible from its own grid point at any height, unless its elevation is missing.
- A walk's distance that's exactly halfway between two whole numbers is printed as the greater.
- A waypoint that's skipped gives no name to its step, even if the one before it has none. A step
  that only passes over a waypoint's place has no name either.
- A summit that's listed twice counts twice toward the best run.
