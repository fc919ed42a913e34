#!/bin/sh
# Runs the built program, $PROGRAM, in an empty folder.
set -eu

printf '0 6 10\n' > grid
printf '0 0 Hut\n' > trail
printf '2 0 Peak\n' > summits
cat > expected <<'END'
VIEWPOINTS at a tripod height of 2

No summit in view
  Hut (0, 0)

OBSTRUCTIONS

From Hut (0, 0)
  Peak (2, 0): blocked, needs camera height 3 (1 extra)
    ridge at (1, 0), elevation 6: 1 extra
END
"$PROGRAM" grid --trail trail --summits summits --tripod 2 > out
diff expected out

code=0
"$PROGRAM" missing --trail trail --summits summits --tripod 2 2> err || code=$?
test "$code" = 2
grep -qF 'missing: no such file or folder' err

"$PROGRAM" --help > out
grep -qF 'usage: viewpoints' out
