#!/bin/sh
# No stroke of hatching may freeze the page. This counts the planner's work, which unlike its time
# is the same on every machine. The limit took a little over a second in Chromium when it was set.
set -eu
limit=1700000000

# Draws lines up to the 30th, and checks the work of each one after the first $1.
check() {
  stet eval site/src/hatching.tests --cost --json --for 8m \
    "hatched(each($1..=30), run: $2).red_marks" |
    grep -o '"ending":"finished","work":[0-9]*' | cut -d: -f3 | sort -n |
    awk -v first="$1" -v run="$2" -v limit="$limit" '
      NR > 1 && $1 - before > limit {
        printf "line %d, going %d across, takes %.0f units of work\n", first + NR - 1, run, $1 - before
        failed = 1
      }
      { before = $1 }
      END { exit failed || first + NR - 1 != 30 }'
}

failed=0
check 25 500 || failed=1

# The work depends on the slant, since a line may have to wait for its neighbor to be firm.
for run in -500 -250 120 250 380; do check 29 "$run" || failed=1; done
exit $failed
