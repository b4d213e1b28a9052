# Reviews

## 2027-01-09, of 7e74c9e
No wrong answer or crash was found. There's one minor bug, of speed.

### Bug: listing every pairing of a very large flock takes minutes
```
awk 'BEGIN { print "name,sex,looks,father,mother"; for (i = 1; i <= 1000; i++)
  print "m" i ",male,ordinary,,\nf" i ",female," (i % 5 ? "ordinary" : "pale") ",," }' > birds.csv
tmp/main birds.csv --color recessive --top 1000000 > out
```
- **Right:** the list, in seconds. README.md speaks of flocks this size, and a large `--top` is the
  only way to see all of one bird's pairings. The top 10 of the same million pairings take 0.2 s,
  and `--cages 20`, which weighs them all, takes 0.7 s.
- **Seen:** 1 min 45 s. A flock of 1,996 birds in three seasons' families took 4 min 45 s, one of
  1,145 took 15 s, and one of 366 took 0.2 s. So it takes over a thousand breeding birds to hurt.

### For the owner to decide
1. **Should a recorded father ever be paired as a hen?** With these rows and `--color sex-linked
   --doubt Jaka`, Putih is shown as `female`, and Raden with Putih is the best pairing. That follows
   the ticket, since Jaka's father counts as blank and the colors then tell Putih's sex. But if the
   wrong row was really Putih's or Sari's, it's two cocks in a cage, and nothing warns of it.
   ```
   name,sex,looks,father,mother
   Bima,m,ordinary,,
   Sari,f,ordinary,,
   Putih,,pale,Bima,Sari
   Jaka,m,ordinary,Putih,
   Raden,m,ordinary,,
   ```
2. **May the order of the rows decide whether a family gets odds?** README.md allows that a way to
   sum may be missed. The 392 birds of `flock 2 7 14` in test/flock.sh, all marked `no`, are "Too
   interbred" with `--color recessive`. Reversed or sorted, the same rows get their odds, in 12 to
   23 s and about 1 GB. As written, they need a higher `--max-cases`: twice the default took 1.7 GB.
3. **Should a column with no heading be warned of?** One with a misspelled heading is. But under
   `name,sex,looks,father,mother,` the bird `A,m,ordinary,,,no` is paired, with no warning.

### What was tried
- 6,000 random flocks of up to 9 birds, against a new model in exact fractions that lists every
  inheritance: both kinds of color, doubts, chances, sexes, conflicts, relatedness, the whole
  ranking, and plans with `--keep` and `--apart`. All agreed.
- 4,000 flocks of 10 to 70 birds, with `--doubt` against the same cells blank, and with slips added
  against no `--doubt`. 4,000 plans full of ties, against the best of all plans. All agreed.
- Odd records and options: a byte-order mark, CR LF, semicolons, quotes, accents, line breaks in
  names, repeated headers, a file cut short, the report piped back in, a full disk, and the largest
  numbers. Each was read rightly or refused with a message.
- Flocks of up to 6,000 birds or 100 generations, and the wrong `--color`, with about 250 conflicts.
  The slowest ordinary run took 30 s and 1.4 GB, for 981 birds that were closely interbred.

## 2027-01-09, of f74bf9a
No new bug was found. The code is the same as in the review above, so what's listed there stands.

### For the owner to decide
1. **Should a cell that has swallowed a bird's row be warned of?** In a file typed by hand, two
   ditto marks under `notes` make one quoted cell of all that's between them. That's valid CSV, and
   a spreadsheet wouldn't save them so. But with `--color recessive` Putih is lost, and Bima and
   Sari are given 9.52%, where without the marks they're 100%. The exit code is 0, and the only
   message is the usual one that `notes` is ignored.
   ```
   name,sex,looks,father,mother,notes
   Bima,m,ordinary,,,bought
   Sari,f,ordinary,,,"
   Putih,f,pale,Bima,Sari,"
   ```
2. **Should a bird that you never saw be paired?** README.md says to give a row to a shared parent
   that you never saw, but not to mark it `no`. With these rows and `--color recessive --cages 2`,
   Wild is put in a cage with Ayu. That follows the rule that a blank under `breed` means yes.
   ```
   name,sex,looks,father,mother
   Wild,,,,
   Sari,f,ordinary,,
   Ayu,f,ordinary,,
   Putih,f,pale,Wild,Sari
   Jaka,m,ordinary,Wild,Ayu
   ```
   If such a bird is at hand, a clutch may be suggested to learn what a look at it would tell. With
   just `Bima,m,pale,,` and `Mega,f,,,` and `--color sex-linked`, their pairing Settles 89.06%,
   though a hen always shows that gene.
3. **Should README.md say that 200 birds can be too many?** It says that 200 took under a second,
   and that a thousand was too many. Ten flocks of 200 were made as in a colony, with each chick's
   parents drawn afresh from the 20 to 60 birds before it. With `--color recessive --max-related
   12.5%`, eight took up to 15 s, and two were "Too interbred". At four times the default
   `--max-cases`, one of those still was, and the other was stopped after 100 s, at 3.4 GB.

### What was tried
- 1,539 inbred flocks of 40 to 110 birds, against a new model that sums in exact fractions, for 8
  birds and 6 pairs of each: chances, sexes, relatedness, Reveals and Settles as printed. They had
  both kinds of color, doubts, shuffled rows, clutches of 1 to 100, and frequencies from one in a
  billion to nearly all. All agreed. Another 461 were too tangled for the model to finish.
- 10,000 flocks, some with wrong rows, against the program as it was before `--doubt` (c5cb0fa),
  with rankings and plans. Every report, message and exit code was the same. Each was run again with
  up to a third of its birds doubted, and none crashed.
- 6,000 ways to save the same records: commas, semicolons, tabs or bars, columns in any order, blank
  rows, and notes full of the other separators. All gave the same report.
- Records reached through links, a slow named pipe, a slow standard input and odd file names were
  read rightly. A folder, a broken link, UTF-16, lines that end in CR alone, and a closed input or
  output each got a message and the right exit code.
- One cock with 300 hens and 1,800 chicks, 200 kept pairs, 367 doubts, 2,000 conflicts, and a
  conflict that's 100 generations long. Each took under 3 s. An interbred flock of 3,542 took 30 s
  with all but 20 marked `no`. It was stopped after 100 s if all could breed, or with `--frequency
  3.3333333%`.
