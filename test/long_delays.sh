#!/bin/sh
# Queues 300,000 answers whose delays end in a scattered order. Before the first of them is ready,
# another answer is asked for and sent 300,000 times, and another host gives a third of those that
# wait. That takes seconds, but far longer if a turn searches the copies that aren't ready.
set -eu

awk -v count=300000 'BEGIN {
  print "quick=1 delay 0" > "ours"
  print "0 e query slow" > "log"
  for (i = 0; i < count; i++) {
    print "slow=" i " delay " (count + i * 7919 % count) > "ours"
    ready[i * 7919 % count] = i
    if (i % 3 == 0) {
      print i " e answer slow=" i > "log"
      print i " e canceled slow=" i " asked 0 heard " i > "expected"
    }
    print i " e query quick" > "log"
    print i " e sent quick=1 asked " i > "expected"
  }
  for (i = 0; i < count; i++) {
    if (ready[i] % 3 == 0) continue
    print count + i " e sent slow=" ready[i] " asked 0" > "expected"
    longest = count + i
  }

  # This repeats the last 1,000 sends of that answer.
  print count " e answer quick=1" > "log"
  print "e sent 500000 canceled 100000 repeated 1000 longest-wait " longest > "expected_summary"
}'

for set in hash sorted; do
  timeout 30 "$PROGRAM" replay ours log --refill-ms 1 --delay-ms 50 --set $set > out
  cmp expected out
done

timeout 30 "$PROGRAM" summary ours log --refill-ms 1 --delay-ms 50 > out
diff expected_summary out
