#!/bin/sh
# Runs the built program, $PROGRAM, on flocks far larger than one keeper's.
set -eu
. "$(dirname "$0")/flock.sh"

header=name,sex,looks,father,mother

# 200 generations of brother and sister, below a pair with a colored chick. Each has three more
# chicks. A late one is colored, which proves that its parents are carriers.
awk -v header=$header 'BEGIN {
  print header; print "m0,male,ordinary,,"; print "f0,female,ordinary,,"; print "first,,colored,m0,f0"
  for (g = 1; g <= 200; g++) {
    parents = "m" (g - 1) ",f" (g - 1)
    print "m" g ",male,ordinary," parents; print "f" g ",female,ordinary," parents
    for (c = 1; c <= 3; c++) print "c" g "-" c ",,ordinary," parents
  }
  print "late,,colored,m199,f199"
}' > line.csv
"$PROGRAM" line.csv --color recessive --max-related 200% --exact > out
grep -Eq '^m200 +male +ordinary +66.67%  2/3$' out
grep -Eq '^ +10  m' out

# 2,000 unrelated birds make a million pairings. The best use the one colored hen.
{ strangers 1000; echo pale,female,colored,,; } > strangers.csv
"$PROGRAM" strangers.csv --color recessive > out
grep -Eq '^ +1  m1 +pale ' out

# 3,000 colored chicks are hens, since an inbred chick shows that their unseen mother is ordinary.
# Only the sums can tell that, so each of them is checked.
awk -v header=$header 'BEGIN {
  print header; print "father,,colored,,"; print "mother,,,,"; print "son,,,father,mother"
  print "inbred,,ordinary,son,mother"; print "stranger,male,ordinary,,"
  for (i = 1; i <= 3000; i++) print "c" i ",,colored,father,mother"
}' > unsexed.csv
"$PROGRAM" unsexed.csv --color sex-linked > out
[ "$(grep -Ec '^c[0-9]+ +female ' out)" = 3000 ]
grep -Eq '^ +1  stranger +c1 ' out

# Ten generations in which every cock is paired with every hen can't be summed. That's said at once.
awk -v header=$header 'BEGIN {
  print header
  for (g = 0; g < 10; g++) for (i = 0; i < 30; i++) for (j = 0; j < 30; j++) {
    name = j == i ? "m" g "-" i : j == (i + 7) % 30 ? "f" g "-" i : "c" g "-" i "-" j
    print name ",,ordinary," (g == 0 ? "," : "m" (g - 1) "-" i ",f" (g - 1) "-" j)
  }
}' > tangle.csv
code=0
"$PROGRAM" tangle.csv --color recessive > out || code=$?
[ "$code" = 4 ]
grep -q '^Too interbred to sum exactly' out
