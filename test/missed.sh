#!/bin/sh
# Merges long recordings in which listeners missed turns, stopped early or never started.
. "$(dirname "$0")/helpers.sh"

# Prints a day of timed turns from a few words, of which LISTENER misses one in five. Neighboring
# turns are missed by different listeners, and LATE is added to each time.
missing() {
  awk -v listener="$1" -v late="$2" "$awk_mark"' BEGIN {
    seed = 1
    for (turn = 0; turn < 25000; turn++) {
      second = 20 * turn + late
      line = sprintf("%s %s:", mark(second), turn % 2 ? "FO" : "CAPT")
      for (at = 0; at < 8; at++) {
        seed = (seed * 75 + 74) % 65537
        line = line " w" seed % 3
      }

      if (turn % 5 + 1 != listener) print line
    }
  }'
}

begin_check "turns that each listener missed are kept"
for listener in 1 2 3 4 5; do missing "$listener" $((listener == 5 ? 3 : 0)) > "listener$listener"; done
{ missing 0 0; empty_list; } > expected
merge
cmp expected out

begin_check "the rest is listed if most listeners stopped early, with no time marks"
for listener in 1 2; do transcript 0 24000 0 > "listener$listener"; done
for listener in 3 4 5; do transcript 0 4800 0 > "listener$listener"; done
merge
grep -v '^#' out | grep . | cmp listener3 -
expect_equal "$(grep '^#   ' out | sed 's/ after .*:/:/')" '#   stretch left out: 19200 words'

begin_check "a day's recording is one gap if most listeners never started"
for listener in 1 2; do transcript 0 200000 1 > "listener$listener"; done
for listener in 3 4 5; do echo '# To do' > "listener$listener"; done
merge
expect_equal "$(grep '^#   ' out)" '#   stretch left out at first: 200000 words'
