#!/bin/sh
# Runs years of edits that never pile up, which should take time in step with the number of days.
set -eu

# Prints a scenario of $1 days, which has the edits in $2, split at semicolons, every five minutes.
routine() {
  awk -v days="$1" -v edits="$2" 'BEGIN {
    print "allowance remote 20000\nallowance hq 20000"
    count = split(edits, lines, ";")
    for (day = 1; day <= days; day++) {
      print "day " day
      for (minute = 0; minute < 1440; minute += 5) {
        for (n = 1; n <= count; n++) printf "%d:%02d %s\n", minute / 60, minute % 60, lines[n]
      }
    }
  }'
}

# Three years of a log take a second or so.
routine 1095 'remote add log 20' > log
(ulimit -t 20; "$PROGRAM" log --show totals > out)
[ "$(grep -c unsynced out)" = 0 ]
grep -qx 'Both ends have the same records.' out
