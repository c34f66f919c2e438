#!/bin/sh
# busy_log.sh LINES HOSTS
#
# Prints a made-up log of a busy network, to go with services.txt. It has 50 lines in each
# millisecond, over four interfaces. One line in ten is a query, and the rest are answers from
# HOSTS hosts, of which desk-7 gives the same answer as we do.
set -eu

awk -v lines="$1" -v hosts="$2" '
  # The same numbers come out of every awk, which is not true of rand().
  function below(n) { seed = seed * 48271 % 2147483647; return seed % n }

  BEGIN {
    seed = 1
    for (i = 0; i < lines; i++) {
      printf "%d eth%d ", i / 50, below(4)
      if (below(10) == 0) print (below(2) ? "query print" : "query scan")
      else printf "answer print=desk-%d:631\n", below(hosts)
    }
  }'
