#!/bin/sh
# Surveys 1,000 trail points and 10 summits on a grid the size of a one-degree elevation tile.
set -eu

# A plain at 0, with a wall of 600 halfway across, and a range of 1,000 along the far side. Every
# sight line from the near side grazes the wall at a camera height of 200.
awk 'BEGIN {
  for (x = 0; x <= 3600; x++) row = row " " (x == 1800 ? 600 : x == 3600 ? 1000 : 0)
  for (y = 0; y <= 3600; y++) print row
}' > grid
awk 'BEGIN { for (i = 0; i < 1000; i++) print 0, i * 3 }' > trail
awk 'BEGIN { for (i = 0; i < 10; i++) print 3600, i * 400 }' > summits

"$PROGRAM" grid --trail trail --summits summits --tripod 200 > out
test "$(grep -c 'blocked, needs camera height 201 (1 extra)$' out)" = 10000
test "$(grep -c 'ridge at' out)" = 10000
test "$(grep -c 'ridge at (1800, [0-9.]*), elevation 600: 1 extra$' out)" = 10000

"$PROGRAM" grid --trail trail --summits summits --tripod 201 > out
test "$(grep -c '^In view' out)" = 1
test "$(grep -c '^  (0, [0-9]*)$' out)" = 1000
test "$(grep -c OBSTRUCTIONS out)" = 0
