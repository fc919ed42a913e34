#!/bin/sh
# Surveys 1,000 trail points, and then two walks, for 10 summits on a grid the size of a one-degree
# elevation tile. Then it does both again, with surveyed elevations, and walks a pasted copy.
set -eu

# A plain at 0, with a wall of 600 halfway across, and a range of 1,000 along the far side. Every
# sight line from the near side grazes the wall at a camera height of 200.
awk 'BEGIN {
  for (x = 0; x <= 3600; x++) row = row " " (x == 1800 ? 600 : x == 3600 ? 1000 : 0)
  for (y = 0; y <= 3600; y++) print row
}' > grid
awk 'BEGIN { for (i = 0; i < 1000; i++) print 0, i * 3 }' > trail
awk 'BEGIN { for (i = 0; i < 10; i++) print 3600, i * 400 }' > summits

"$PROGRAM" grid --trail trail --summits summits --tripod 200 > out
test "$(grep -c 'blocked, needs camera height 201 (1 extra)$' out)" = 10000
test "$(grep -c 'ridge at' out)" = 10000
test "$(grep -c 'ridge at (1800, [0-9.]*), elevation 600: 1 extra$' out)" = 10000

"$PROGRAM" grid --trail trail --summits summits --tripod 201 > out
test "$(grep -c '^In view' out)" = 1
test "$(grep -c '^  (0, [0-9]*)$' out)" = 1000
test "$(grep -c OBSTRUCTIONS out)" = 0

# A walk down the whole near side, at the largest spacing, and then one to the top of the wall.
printf '0 0 North\n0 3600 South\n' > trail
"$PROGRAM" grid --trail trail --summits summits --tripod 2 --walk 1000000 --reach 201 > out
whole='0-3600000000, North (0, 0) to South (0, 3600)'
test "$(grep -cxF "  $whole: in reach with camera height 201" out)" = 10
test "$(grep -c '^  ' out)" = 10
grep -qxF 'Best: no summit in view' out

printf '0 0 North\n1800 1800 Wall\n' > trail
"$PROGRAM" grid --trail trail --summits summits --tripod 2 --walk 30 > out
hidden='hidden, easiest at North (0, 0) with camera height 201'
test "$(grep -cxF "  0-76325, North (0, 0) to (1799, 1799): $hidden" out)" = 10
test "$(grep -cxF '  76368, Wall (1800, 1800): in view' out)" = 10
grep -q '^Best: 76368, Wall (1800, 1800): (3600, 0) + .* + (3600, 3600)$' out

# Tips at 1,100 graze the wall from a camera height of 100, and one at 999 is below the range.
awk 'BEGIN { for (i = 0; i < 10; i++) print 3600, i * 400, "@" (i < 9 ? 1100 : 999) }' > summits
awk 'BEGIN { for (i = 0; i < 1000; i++) print 0, i * 3 }' > trail
"$PROGRAM" grid --trail trail --summits summits --tripod 100 > out
test "$(grep -c ' at 1100: blocked, needs camera height 101 (1 extra)$' out)" = 9000
test "$(grep -cxF '  (3600, 3600) at 999: blocked at any height' out)" = 1000

printf '0 0 North\n0 3600 South\n' > trail
"$PROGRAM" grid --trail trail --summits summits --tripod 101 --walk 1000000 > out
test "$(grep -cxF "  $whole: in view" out)" = 9
test "$(grep -cxF "  $whole: hidden at any height" out)" = 1
grep -q "^Best: $whole: (3600, 0) at 1100 + .* + (3600, 3200) at 1100\$" out

# The same grid from a spreadsheet, with a no-break space before each @, gives the same walk.
tr ' ' '\t' < grid | cut -f 2- > sheet
sed "s/ @/$(printf '\302\240')@/" summits > pasted
"$PROGRAM" sheet --trail trail --summits pasted --tripod 101 --walk 1000000 | cmp - out
