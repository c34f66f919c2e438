#!/bin/sh
# Replays a million lines, with tens of thousands of answers in the window, through both designs.
set -eu

examples=$(dirname "$0")/../examples
sh "$examples/busy_log.sh" 1000000 20000 > log
for set in hash sorted; do
  "$PROGRAM" replay "$examples/services.txt" log --refill-ms 2 --set $set > $set.out
done
cmp hash.out sorted.out

# Go through the log and the decisions together, remembering every answer that was ever heard.
sort -s -n -k 1,1 log hash.out | awk '
  $3 == "answer" {
    if (($2, $4) in heard && heard[$2, $4] < $1) heard_before[$2, $4] = heard[$2, $4]
    heard[$2, $4] = $1
  }
  $3 == "sent" || $3 == "canceled" {
    is_recent = (($2, $4) in heard) && $1 - heard[$2, $4] <= 1000
    if (is_recent != ($3 == "canceled") || (is_recent && $8 != heard[$2, $4])) {
      print "wrong decision: " $0
      wrong++
    }

    # If the copy waited, nothing that was heard before this millisecond could have canceled it.
    hearing = ($2, $4) in heard ? heard[$2, $4] : ""
    if (hearing == $1) hearing = ($2, $4) in heard_before ? heard_before[$2, $4] : ""
    if ($1 > $6 && hearing != "" && hearing >= $6 - 1000) {
      print "late decision: " $0
      wrong++
    }
    count[$3]++
  }
  END {
    print count["sent"] " sent, " count["canceled"] " canceled"
    exit (wrong || count["sent"] < 1000 || count["canceled"] < 1000)
  }'

head -n 100000 log | "$PROGRAM" compare "$examples/services.txt" - > timings
grep -q '^100,000 events, and both designs agree' timings
grep -q '^hash .*events/s' timings
grep -q '^sorted .*events/s' timings

# Each row's rate times its time is the number of events, give or take their rounding.
awk '
  BEGIN {
    unit["s"] = 1; unit["ms"] = 1e-3; unit["us"] = 1e-6
    unit["events/s"] = 1; unit["kevents/s"] = 1e3; unit["Mevents/s"] = 1e6; unit["Gevents/s"] = 1e9
  }
  $1 == "hash" || $1 == "sorted" {
    events = $2 * unit[$3] * $8 * unit[$9]
    if (events < 98000 || events > 102000) { print "wrong rate: " $0; wrong++ }
  }
  END { exit wrong }' timings
