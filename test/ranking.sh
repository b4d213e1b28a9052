#!/bin/sh
# Lists a million pairings with the built program, $PROGRAM. That takes seconds, and not minutes.
set -eu

# 1,000 cocks and 1,000 hens, of which every fifth is pale.
awk 'BEGIN {
  print "name,sex,looks,father,mother"
  for (i = 1; i <= 1000; i++)
    print "m" i ",male,ordinary,,\nf" i ",female," (i % 5 ? "ordinary" : "pale") ",,"
}' > strangers.csv
timeout 30 "$PROGRAM" strangers.csv --color recessive --top 1000000 > out

# The pale hens come first, and the ties go to the earliest birds.
awk 'BEGIN {
  for (pale = 1; pale >= 0; pale--) for (m = 1; m <= 1000; m++) for (f = 1; f <= 1000; f++)
    if ((f % 5 == 0) == pale) print ++rank, "m" m, "f" f
}' > expected
awk '/^ *[0-9]+  m/ { print $1, $2, $3 }' out | cmp - expected
