#!/bin/sh
# Runs the built program, $PROGRAM, with the Python that ships beside it.
set -eu

cat > winter.csv <<'END'
date,sample,result
2026-11-02,a,1/2 1/2 1/2 1/2 1/2 1/2 3/3
2026-11-03,b,1/2 1/2 1/2 1/2 1/2 1/2 -
2026-11-04,b,1/2 1/2 1/2 1/2 1/2 1/2 4/4
END
"$PROGRAM" trace W1 --file winter.csv > out
grep -qx 'W1 leads to W2 and W3.' out

code=0
"$PROGRAM" list --file missing.csv 2> err || code=$?
test "$code" = 2
grep -q 'no such file or folder' err
