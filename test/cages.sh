#!/bin/sh
# Plans many cages with the built program, $PROGRAM.
set -eu
. "$(dirname "$0")/flock.sh"

# 100 cocks and 100 hens take a few seconds at most. Every full plan ties, so the earliest win.
strangers 100 |
  timeout 10 "$PROGRAM" - --color recessive --cages 50 --keep m1,f100 --apart m2,f1 > out
grep -Eq '^ +1  m1 +f100 .* yes$' out
grep -Eq '^ +2  m2 +f2 ' out
grep -Eq '^ +3  m3 +f1 ' out
grep -Eq '^ +50  m50 +f49 ' out
grep -q '^Cages used: 50 of 50$' out

# As many in one family, with different numbers of ordinary chicks.
awk 'BEGIN {
  print "name,sex,looks,father,mother,breed"
  print "father,,ordinary,,,no"; print "mother,,ordinary,,,no"
  print "pale,,colored,father,mother,no"
  for (i = 1; i <= 100; i++) {
    print "m" i ",male,ordinary,father,mother,"; print "f" i ",female,ordinary,father,mother,"
    for (c = 0; c < i % 13; c++) print "c" i "-" c ",,ordinary,m" i ",,no"
    for (c = 0; c < i % 11; c++) print "d" i "-" c ",,ordinary,,f" i ",no"
  }
}' | timeout 30 "$PROGRAM" - --color recessive --max-related 50% --cages 50 > out
grep -q '^Cages used: 50 of 50$' out

# A million pairings, which all tie.
strangers 1000 | timeout 90 "$PROGRAM" - --color recessive --cages 20 > out
grep -Eq '^ +20  m20 +f20 ' out
