#!/bin/sh
# Queues 500,000 answers, and has another host give all but the first two, one in each millisecond
# and in a scattered order. That takes seconds, but far longer if a cancellation searches the queue.
set -eu

awk -v count=500000 'BEGIN {
  for (i = 0; i < count; i++) print "s=" i > "ours"
  print "0 e query s" > "log"
  print "0 e sent s=0 asked 0" > "expected"
  for (time = 1; time <= count - 2; time++) {
    answer = "s=" (2 + time * 7919 % (count - 2))
    print time " e answer " answer > "log"
    print time " e canceled " answer " asked 0 heard " time > "expected"
  }
  print "900000 e sent s=1 asked 0" > "expected"
}'

for set in hash sorted; do
  timeout 30 "$PROGRAM" replay ours log --capacity 1 --refill-ms 900000 --set $set > out
  cmp expected out
done
