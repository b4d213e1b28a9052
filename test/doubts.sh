#!/bin/sh
# Doubts a thousand birds of one family with the built program, $PROGRAM.
set -eu

# Two colored birds can't have these ordinary sons. Each son has a son and a daughter of his own.
awk 'BEGIN {
  print "name,sex,looks,father,mother"; print "father,,colored,,"; print "mother,,colored,,"
  for (i = 1; i <= 1000; i++) {
    print "son" i ",,ordinary,father,mother"
    print "m" i ",male,ordinary,son" i ","; print "f" i ",female,ordinary,son" i ","
  }
}' > birds.csv
doubts=$(awk 'BEGIN { for (i = 1; i <= 1000; i++) print "--doubt son" i }')

# The doubts split the family in a thousand, but the cousins are still cousins.
timeout 60 "$PROGRAM" birds.csv --color recessive $doubts > out
[ "$(grep -Ec '^son[0-9]+ +male +\? ' out)" = 1000 ]
grep -q '^No pairing to suggest' out

timeout 60 "$PROGRAM" birds.csv --color recessive --max-related 12.5% --cages 2 $doubts > out
grep -Eq '^ +1  m1 +f2 +12.50% ' out
grep -Eq '^ +2  m2 +f1 +12.50% ' out
