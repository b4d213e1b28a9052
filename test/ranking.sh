#!/bin/sh
# Lists a million pairings with the built program, $PROGRAM. That takes seconds, and not minutes.
set -eu
. "$(dirname "$0")/flock.sh"

# 1,000 cocks and 1,000 hens, of which every fifth is pale.
strangers 1000 5 > strangers.csv
timeout 30 "$PROGRAM" strangers.csv --color recessive --top 1000000 > out

# The pale hens come first, and the ties go to the earliest birds.
awk 'BEGIN {
  for (pale = 1; pale >= 0; pale--) for (m = 1; m <= 1000; m++) for (f = 1; f <= 1000; f++)
    if ((f % 5 == 0) == pale) print ++rank, "m" m, "f" f
}' > expected
awk '/^ *[0-9]+  m/ { print $1, $2, $3 }' out | cmp - expected

# The time mustn't depend on the order in which the good pairings turn up, or on where the list is
# cut. Each ordinary chick makes its parent less likely to have the gene, and so less worth pairing.
graded() {
  awk -v order="$1" 'BEGIN {
    print "name,sex,looks,father,mother,breed"
    for (i = 0; i < 1000; i++) {
      chicks = i * 7 % 10
      if (order == "best-first") chicks = i / 100
      if (order == "worst-first") chicks = (999 - i) / 100
      print "m" i ",male,ordinary,,,\nf" i ",female,ordinary,,,"
      for (c = 1; c <= chicks; c++)
        print "c" i "-" c ",,ordinary,m" i ",,no\nd" i "-" c ",,ordinary,,f" i ",no"
    }
  }'
}

list() {
  timeout 30 "$PROGRAM" graded.csv --color recessive --top "$1" > out ||
    { echo "$order, --top $1: too slow, or failed" >&2; exit 1; }
  awk '/^ *[0-9]+  m/ { print $1, $2, $3 }' out
}

for order in worst-first scattered best-first; do
  graded $order > graded.csv
  list 9223372036854775807 > all
  [ "$(wc -l < all)" -eq 1000000 ]
  for top in 1 999 400000; do
    list $top > some
    head -n $top all | cmp - some
  done
done
