#!/bin/sh
# Runs years of edits that never pile up, which should take time in step with the number of days.
set -eu

# Prints a scenario of $1 days, which has the edits in $2, split at semicolons, every five minutes.
routine() {
  awk -v days="$1" -v edits="$2" 'BEGIN {
    print "allowance remote 20000\nallowance hq 20000"
    count = split(edits, lines, ";")
    for (day = 1; day <= days; day++) {
      print "day " day
      for (minute = 0; minute < 1440; minute += 5) {
        for (n = 1; n <= count; n++) printf "%d:%02d %s\n", minute / 60, minute % 60, lines[n]
      }
    }
  }'
}

# Three years of a log take a second or so.
routine 1095 'remote add log 20' > log
(ulimit -t 20; "$PROGRAM" log --show totals > out)
[ "$(grep -c unsynced out)" = 0 ]
grep -qx 'Both ends have the same records.' out

# Prints the milliseconds of processor time that a scenario takes.
milliseconds() {
  ("$PROGRAM" "$1" --show totals > out; times > spent)
  awk -F '[ms ]+' 'NR == 2 { printf "%d", 1000 * (60 * ($1 + $3) + $2 + $4) }' spent
}

# Eight times the days should take eight times as long. If an edit cost more for each one before it,
# they would take up to 64 times.
for edits in \
  'remote add log 20' \
  'remote add log 20 urgent' \
  'remote add log 20;hq add log 20' \
  'remote add log 20;hq set seen 5 needs log' \
  'remote set log 20' \
  'remote set log 20;remote set log 30 hold 1m' \
  'remote set log 20;hq set log 20' \
  'remote set log 20;hq add log 20'
do
  routine 40 "$edits" > short
  routine 320 "$edits" > long
  short=$(milliseconds short)
  long=$(milliseconds long)
  grep -qx 'Day 320' out
  if [ "$long" -gt $((20 * short + 500)) ]; then
    echo "$edits: 40 days took $short ms, but 320 took $long"
    exit 1
  fi
done
