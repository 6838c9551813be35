#!/bin/sh
# Runs the largest change, the longest run and a long backlog through the built program.
set -eu

cat > largest <<END
days 500
allowance remote 1000000000000
allowance hq 1000000000000
loss 1%
00:00 remote set survey 100000000
END
"$PROGRAM" largest > out
grep -qx 'Everything is synced.' out
grep -qx 'Both ends have the same records.' out

printf 'day 36500\n08:00 hq set farewell 100\n' > longest
"$PROGRAM" longest > out
grep -qx '  08:03  remote gets farewell@1' out

# A hundred days of several times more than the link can carry. No day may go over the allowance.
awk 'BEGIN {
  print "loss 10%\nrepeats 30%\ncrashes 2%"
  for (day = 1; day <= 100; day++) {
    print "day " day
    for (n = 0; n < 96; n++) {
      printf "%d:%02d %s %s note-%d 200 %s\n", n / 4, n % 4 * 15, (n % 2 ? "hq" : "remote"),
        (n % 3 ? "set" : "add"), (day * 96 + n) % 5001, (n % 5 ? "" : "urgent")
    }
  }
}' > backlog
"$PROGRAM" backlog --show totals | tr -d , > out
awk '$1 == "remote" || $1 == "hq" { if ($7 == 2000) { rows++; if ($6 > 2000) over++ } }
  END { exit !(rows == 200 && over == 0) }' out
grep -qx 'Still unsynced' out

# Thousands of urgent changes that are kept, since each one's short rewrite needs the same long log.
awk 'BEGIN {
  for (n = 0; n < 1500; n++) print "0:00 remote add log 5"
  for (n = 0; n < 1500; n++) {
    print "0:00 remote set fault-" n " 80 urgent\n0:00 remote set fault-" n " 20 needs log"
  }
}' > rewrites
"$PROGRAM" rewrites > out
grep -qx '  00:03  hq gets fault-0@1' out
[ "$(grep -c ' drops ' out)" = 0 ]

# Thousands of short tickets that a long log keeps out of the express lane, and an alarm behind them.
awk 'BEGIN {
  print "express-share 20%\nexpress-size 10000"
  for (n = 0; n < 2000; n++) print "0:00 remote add log 5"
  for (n = 0; n < 2000; n++) print "0:00 remote set fault-" n " 20 urgent needs log"
  print "10:00 remote set alarm 60 urgent"
}' > tickets
"$PROGRAM" tickets > out
grep -qx '  10:03  hq gets alarm@1' out

# The longest hold that a run can see the end of.
printf 'days 36500\nold-after 36500\n08:00 hq set farewell 100 hold 36499d\n' > patient
"$PROGRAM" patient > out
[ "$(sed -n '/^Day 36500$/{n;p;}' out)" = '  08:03  remote gets farewell@1' ]

# Thousands of changes that wait for a held one, and a note behind them.
awk 'BEGIN {
  print "0:00 remote set log 5 hold 12h"
  for (n = 0; n < 3000; n++) print "0:00 remote add log 5"
  print "10:00 remote set note 60"
}' > held
"$PROGRAM" held > out
grep -qx '  10:03  hq gets note@1' out
grep -qx '  12:03  hq gets log@1' out
