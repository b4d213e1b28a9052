# Reviews

## 2027-01-09, of 7e74c9e
No wrong answer or crash was found. There's one minor bug, of speed.

### Bug: listing every pairing of a very large flock takes minutes
```
awk 'BEGIN { print "name,sex,looks,father,mother"; for (i = 1; i <= 1000; i++)
  print "m" i ",male,ordinary,,\nf" i ",female," (i % 5 ? "ordinary" : "pale") ",," }' > birds.csv
tmp/main birds.csv --color recessive --top 1000000 > out
```
- **Right:** the list, in seconds. README.md speaks of flocks this size, and a large `--top` is the
  only way to see all of one bird's pairings. The top 10 of the same million pairings take 0.2 s,
  and `--cages 20`, which weighs them all, takes 0.7 s.
- **Seen:** 1 min 45 s. A flock of 1,996 birds in three seasons' families took 4 min 45 s, one of
  1,145 took 15 s, and one of 366 took 0.2 s. So it takes over a thousand breeding birds to hurt.

### For the owner to decide
1. **Should a recorded father ever be paired as a hen?** With these rows and `--color sex-linked
   --doubt Jaka`, Putih is shown as `female`, and Raden with Putih is the best pairing. That follows
   the ticket, since Jaka's father counts as blank and the colors then tell Putih's sex. But if the
   wrong row was really Putih's or Sari's, it's two cocks in a cage, and nothing warns of it.
   ```
   name,sex,looks,father,mother
   Bima,m,ordinary,,
   Sari,f,ordinary,,
   Putih,,pale,Bima,Sari
   Jaka,m,ordinary,Putih,
   Raden,m,ordinary,,
   ```
2. **May the order of the rows decide whether a family gets odds?** README.md allows that a way to
   sum may be missed. The 392 birds of `flock 2 7 14` in test/flock.sh, all marked `no`, are "Too
   interbred" with `--color recessive`. Reversed or sorted, the same rows get their odds, in 12 to
   23 s and about 1 GB. As written, they need a higher `--max-cases`: twice the default took 1.7 GB.
3. **Should a column with no heading be warned of?** One with a misspelled heading is. But under
   `name,sex,looks,father,mother,` the bird `A,m,ordinary,,,no` is paired, with no warning.

### What was tried
- 6,000 random flocks of up to 9 birds, against a new model in exact fractions that lists every
  inheritance: both kinds of color, doubts, chances, sexes, conflicts, relatedness, the whole
  ranking, and plans with `--keep` and `--apart`. All agreed.
- 4,000 flocks of 10 to 70 birds, with `--doubt` against the same cells blank, and with slips added
  against no `--doubt`. 4,000 plans full of ties, against the best of all plans. All agreed.
- Odd records and options: a byte-order mark, CR LF, semicolons, quotes, accents, line breaks in
  names, repeated headers, a file cut short, the report piped back in, a full disk, and the largest
  numbers. Each was read rightly or refused with a message.
- Flocks of up to 6,000 birds or 100 generations, and the wrong `--color`, with about 250 conflicts.
  The slowest ordinary run took 30 s and 1.4 GB, for 981 birds that were closely interbred.
