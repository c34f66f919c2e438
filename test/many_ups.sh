#!/bin/sh
# One copy waits for a token while 300,000 others are canceled behind it, and each leaves a gap in
# the queue. An `up` comes with each. That takes a second, but far longer if it visits the gaps.
set -eu

printf 's=1\ns=2\nheard=1\n' > ours
awk -v count=300000 'BEGIN {
  print "0 e sent s=1 asked 0" > "expected"
  for (time = 0; time < count; time++) {
    print time " e answer heard=1" > "log"
    print time " e up" > "log"
    print time " e canceled heard=1 asked " time " heard " time > "expected"
  }
  print "900000 e sent s=2 asked 0" > "expected"
  print "1800000 e sent s=1 asked 1" > "expected"
}'

for set in hash sorted; do
  timeout 30 "$PROGRAM" replay ours log --capacity 1 --refill-ms 900000 --delay-ms 5000000 \
    --set $set > out
  cmp expected out
done

# An `up` ends 150,000 scattered delays, and queues as many other answers behind those copies.
awk -v count=300000 'BEGIN {
  for (i = 0; i < count; i++) {
    print (i % 2 ? "odd=" : "even=") i " delay " (count + i * 7919 % count) > "ours"
  }
  for (i = 1; i < count; i += 2) print 7 + sent++ " e sent odd=" i " asked 0" > "expected"
  for (i = 0; i < count; i += 2) print 7 + sent++ " e sent even=" i " asked 7" > "expected"
}'

printf '0 e query odd\n7 e up\n' > log
timeout 30 "$PROGRAM" replay ours log --capacity 1 --refill-ms 1 > out
cmp expected out
