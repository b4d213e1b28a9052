# Hidden Colors in the Aviary

`aviary` gives each bird's exact chance of carrying a hidden color gene, from its relatives'
plumage, and ranks the pairings whose next clutch would tell you most, or plans your cages.

Build it with `stet release -o out/aviary`. Then, with the records in examples/aviary.csv:

```
name,sex,looks,father,mother,breed
Bima,male,ordinary,,,no
Sari,female,ordinary,,,yes
Putih,female,pale,Bima,Sari,yes
Jaka,male,ordinary,Bima,Sari,yes
Ayu,female,ordinary,Bima,Sari,yes
Raden,male,ordinary,,,yes
Melati,female,ordinary,,,yes
Kecil,,ordinary,Jaka,Melati,
Gilang,male,ordinary,Raden,Ayu,yes
```

```
$ out/aviary examples/aviary.csv --color recessive --max-related 25% --top 3
The color is recessive. Its gene's frequency in outside birds is taken to be 1/20.

Bird    Sex     Looks     Has the gene  Exactly
Bima    male    ordinary          100%  1
Sari    female  ordinary          100%  1
Putih   female  colored           100%  1
Jaka    male    ordinary        66.13%  41/62
Ayu     female  ordinary        66.13%  41/62
Raden   male    ordinary         8.06%  5/62
Melati  female  ordinary         8.06%  5/62
Kecil   ?       ordinary        35.48%  11/31
Gilang  male    ordinary        35.48%  11/31

The best pairings within --max-related 1/4, for a clutch of 4:

Rank  Male    Female  Related    Reveals  Settles
   1  Gilang  Putih    25.00%  0.80 bits   33.27%
   2  Gilang  Sari     25.00%  0.48 bits   24.26%
   3  Raden   Putih        0%  0.36 bits    7.56%

Reveals: what the clutch would tell you on average. 1 bit answers a fifty-fifty question.
Settles: the chance that it proves whether a doubtful parent has the gene.
```

## Planning the cages
One good hen can take every place in the ranking, but she can be in only one cage. `--cages` prints
a plan in its place, below the same table of birds:

```
$ out/aviary examples/aviary.csv --color recessive --max-related 25% --cages 3 \
    --keep Jaka,Melati --apart Gilang,Putih
...
The best plan for --cages 3 within --max-related 1/4, for a clutch of 4:

Cage  Male    Female  Related    Reveals  Settles  Kept
   1  Gilang  Sari     25.00%  0.48 bits   24.26%  no
   2  Raden   Putih        0%  0.36 bits    7.56%  no
   3  Jaka    Melati       0%  0.17 bits    3.31%  yes

Cages used: 3 of 3
Reveals, added up: 1.01 bits
Cages that settle a question, on average: 0.35
...
```

It draws on all the permitted pairings that would reveal something, and has the greatest total
Reveals, or Settles with `--rank-by settles`, even if that leaves a cage empty. **Each cage is
judged by itself,** so cages of close relatives may partly answer the same question, and together
tell you less than the total.

`--keep` gives two bonded birds a cage, even if they'd reveal nothing, and the other cages are
planned around them. `--apart` keeps two birds out of one cage, though each may have another mate.
Give either as often as you need, with names as in the records. A name with a comma goes in quotes,
which the shell has to pass on: `--keep 'Putih,"Raden, old"'`.

These are refused, with exit code 2 and no report:
- a value that isn't two different birds of your records;
- a bird kept with two mates, a pair both kept and apart, or more kept pairs than cages;
- a kept pair that's too related, has a bird marked `no` or doubted, has one whose looks are blank
  and that isn't marked `yes`, or isn't surely a cock and a hen.

A plan uses just the families that get odds. If a kept bird's family gets none, there's no plan, and
the report says so in place of any refusal of that last kind.

## Doubting a record
One wrong row takes the odds from its whole family. In examples/conflict.csv, an ordinary hen has a
pale son, which can't be if the color is sex-linked:

```
$ out/aviary examples/conflict.csv --color sex-linked
The color is sex-linked. Its gene's frequency in outside birds is taken to be 1/20.

Impossible records, so no odds for the family of Bima, Sari, Putih, Mega, Jaka.
  These can't all be true:
    Sari (line 3) is ordinary and female
    Putih (line 4) is colored and male, a chick of Bima and Sari

Bird    Sex     Looks     Has the gene  Exactly
Melati  female  ordinary            0%  0

No pairing to suggest: no male and female that can breed are within --max-related 0.
```

If you can't check the row, `--doubt` sets it aside without rubbing it out, and the odds come back:

```
$ out/aviary examples/conflict.csv --color sex-linked --doubt Putih
The color is sex-linked. Its gene's frequency in outside birds is taken to be 1/20.
The odds ignore the looks and parents of Putih.

Bird    Sex     Looks     Has the gene  Exactly
Bima    male    ordinary          100%  1
Sari    female  ordinary            0%  0
Putih   male    ?                9.75%  39/400
Mega    female  colored           100%  1
Jaka    male    ordinary        50.00%  1/2
Melati  female  ordinary            0%  0

The best pairings within --max-related 0, for a clutch of 4:

Rank  Male  Female  Related    Reveals  Settles
   1  Jaka  Melati       0%  0.48 bits   34.18%
...
```

The odds, the conflicts and the sexes are worked out as if that bird's looks, father and mother were
blank. Its own recorded sex and its chicks still count. Give `--doubt` once for each bird. The whole
value is one name, commas and all, and a name that no bird has is refused with exit code 2.

A doubted bird is never paired, and can't be kept. **Its recorded parents still count toward how
related other birds are,** since they may well be right. So a son of Putih would still be 25%
related to Sari.

**Nor is its recorded father ever paired as a hen, or its mother as a cock.** If that parent's sex
is blank, the colors may tell the other one. The table then shows what they tell, but the bird is in
no ranking or plan, `--keep` refuses it as not surely a cock and a hen, and a warning names it and
its first doubted chick:

```
aviary: Putih isn't paired: it's female by the colors, but the father of Jaka, which is doubted
```

A parent of the wrong sex, or a bird that's its own ancestor, is a slip to mend. Its whole family is
reported just as without `--doubt`.

## The records
They're a CSV file, or `-` for standard input, with a row for each bird in any order. **List the
chicks that looked ordinary too,** and birds that are dead or sold, since each one is evidence.

| Column | Holds |
|-|-|
| `name` | A name or a ring number. |
| `sex` | `male` (`m`, `cock`), `female` (`f`, `hen`), or blank if you don't know. |
| `looks` | `ordinary`, `colored` (`pale`), or blank if you never saw the bird. |
| `father`, `mother` | The name of another row, or blank if you don't know. |
| `breed` | Optional. `no` keeps a bird out of the pairings. Blank means `yes`, but `no` if the bird's looks are blank. |

Any other column is ignored, and a warning lists it. One with no heading is listed by its place, as
`column 7`, unless all of its cells are blank.

Each blank parent counts as a different, unrelated bird from outside. If two birds share a parent
that you never saw, give that parent a row, or they won't count as related. **A bird whose looks are
blank gets its odds, but is paired only if you mark it `yes`.**

A cell in quotes may run over several lines. **The program can't tell such a note from a slip:** two
ditto marks (`"`) make one cell of all that's between them, and any bird there is lost. So a warning
lists every row that takes more than one line, for you to check:

```
aviary: a quoted cell joins these lines into one row: 3-4, 9-12
```

**A bird of unknown sex is shown as `?`, and isn't paired.** But a blank sex is filled in if the
records allow only one. A father is male, and a mother female. With a sex-linked color, the colors
can tell it too: a colored chick of an ordinary mother is a hen, and an ordinary chick of a colored
father is a cock. All of the family's records count, so a mother that you never saw may be known to
be ordinary from her other chicks. Such a bird is shown as `male` or `female`, and is paired like
any other unless a doubted row says otherwise, so put `no` under `breed` if it's too young. A bird
that could be of either sex keeps its `?`, however likely one is.

The next clutch is judged unsexed, by how many of its chicks are colored.

## Options
| Option | Default | Sets |
|-|-|-|
| `--color` | required | `recessive`, or `sex-linked`, where a male has two copies and a female one. |
| `--max-related` | `0` | How related a pair may be. First cousins are `12.5%`, half siblings `25%`, and siblings or a parent and chick `50%`. It's twice their chicks' inbreeding coefficient. |
| `--frequency` | `1/20` | The share of copies that are the color gene in outside birds. It's a guess, so try others. |
| `--clutch` | `4` | How many chicks to expect, up to 100. |
| `--rank-by` | `reveals` | `settles` puts the likeliest proof first. |
| `--top` | `10` | How many pairings to list. It has no effect on a plan. |
| `--cages` | off | How many cages to plan, in place of the ranking. |
| `--keep` | none | Two birds that share a cage, as in `Jaka,Melati`. It needs `--cages`. |
| `--apart` | none | Two birds that never do. It needs `--cages`. |
| `--doubt` | none | A bird whose looks and parents the odds ignore. |
| `--exact` | off | Prints fractions that are too long for the table. |
| `--max-cases` | `10000000` | How many sums to hold in memory for one family. |

It exits with 1 if a family's records are impossible. It then names the family and the birds that
conflict, and gives odds only for the other families. It exits with 2 if the options or the records
can't be read, and with 3 if the output was lost.

The work grows quickly with interbreeding, and with the number of cocks that can breed. On four
cores, 200 birds took under a second. Flocks of about 350, from seven generations of twelve or
thirteen pairs that could all still breed, took from 2 seconds to a minute, and up to 700 MB.
Marking dead and sold birds `no` saves most of that time. If the program finds no way to sum a
family within `--max-cases`, the family is named and gets no odds, and the exit code is 4. A
thousand birds from ten generations of twenty pairs was too many.

Listing all million pairings of a thousand cocks and a thousand hens took under a second and 400 MB.
Planning 50 cages for 100 cocks and 100 hens added under a tenth of a second to ranking them. A
thousand cages for a thousand of each, all alike, took half a minute and 200 MB.

## What's checked
**Proved.** The proofs start after your rows are read, and end before the report is printed.
**The chances, Reveals and Settles are only tested,** and so is whether relatedness is overstated.
The ranking and the plan are proved best by the program's own figures. src/promises.stet has the
main claims.
- **Doubts.** The birds that you name are doubted, and no others. A name is refused if, and only if,
  no bird has it. A doubted bird is in no pairing and no plan. Only its looks and parents are set
  aside, and they always are, unless its family is reported for a slip: a parent of the wrong sex,
  or a bird that's its own ancestor. The next four rules are about your rows with that done.
- **Families.** Each bird is in exactly one family, with its own record and the parents that you
  named. A family has only birds that are linked through parents and chicks, and birds of different
  families share no ancestor.
- **Impossible records.** A family is called impossible if, and only if, its rows can't all be true,
  however the gene came down and whatever the blanks hold. Such a family gets no odds and no
  pairings. That a parent reported as of the wrong sex really is so is only tested.
  src/stories.stet says what "can be true" means, without using the program's rules.
- **Conflicts.** The rows under "These can't all be true" contradict each other, even if every other
  row were blank. Leave out any one, and the rest could be true. A blank sex is filled in there only
  for a father or a mother.
- **Sexes.** In the table and the pairings, a bird has a sex only if its family's records would be
  impossible with the other. A recorded sex, or a parent's, is always there. That every sex which
  the colors tell is found is only tested.
- **Who is paired.** Every pair in the ranking or a plan, even a kept one, is a male and a female.
  No row, even a doubted one, has its hen as a father or its cock as a mother. Neither bird is
  marked `no`, and one whose looks are blank is marked `yes`.
- **Relatedness.** Every such pair is within your limit. That goes by all the parents that you wrote
  down, even a doubted bird's, with no rounding. So a limit of 0 allows no shared ancestor, one
  below 25% no shared parent, and one below 50% no parent with its chick.
- **The ranking** is in order, to nine decimal places, and has no pair twice. Each pair is listed
  with its own figures. A permitted pairing that would reveal something is left out only if the
  list is full of ones that are at least as good.
- **A plan** never uses a bird twice, or more cages than you have. It has every kept pair, and none
  that you keep apart. No other way to fill the remaining cages, with permitted pairings that would
  reveal something, has a greater total, with each figure taken to nine decimal places. Nor does one
  win a tie by the other measure or by relatedness. This rests on a check of the plan that's made on
  every run.
- **The rules of inheritance.** For a sex-linked color, a male has two copies, and a female has one,
  which is her father's and always shows. A chick of two recorded parents gets the gene only from a
  parent that has it. That the chances follow from these rules is only tested.
- **Rounding.** A bird's chance is rounded to the nearest 0.01%, but to 0% or 100% only if its
  fraction is exactly 0 or 1.

No proof rules out a crash, or says how long a run takes.

**Only tested,** the first four against the model in src/model.tests, which shares no logic with the
program.
- **The chances themselves,** including which are certain. They have to match exactly, at
  frequencies from one in a billion to nearly all. Every bird is compared in random flocks of up to
  40, and a sample in flocks of 400. In the larger flocks, four birds breed at a time.
- **Reveals and Settles,** and whether a pair would reveal anything. They're worked out in floating
  point, and have to match to nine places, in small flocks, and in families of 1,100 to 2,200 birds
  whose sums outgrow a float.
- **That relatedness isn't overstated,** which would leave out a pair that you allow.
- **That a bird is given its sex whenever the colors tell it,** in random flocks of up to 20.
- **That the search finds a plan,** the last tie-break between plans, and the order of the cages.
  Plans are compared with the best of all plans, in random flocks of 12.
- That a doubted row keeps its parent out of the pairings only if the colors tell the other sex, and
  that each such parent is warned of, in random flocks.
- The warnings of rows that take several lines and of ignored columns, in random files.
- That the report with `--doubt` has the chances, sexes and conflicts of records with those cells
  blank, in random flocks of up to 20, and that a family with a slip is reported as without it.
- Finding the birds that `--keep` and `--apart` name, that only what's listed above is refused, and
  adding up the totals that are printed.
- That interbred flocks of about 350 get their odds and pairings, and in good time. The program
  tries 65 ways to sum a family, so it may miss one that would fit in `--max-cases`.
- That a million pairings are listed in seconds, in whatever order the best turn up.
- Reading the options and the CSV's cells, printing the report, and the exit code. One test sends
  random flocks through the whole command, and compares what it prints with the model.

**Checked on every run,** where a failure stops the program: a bird's chance is between 0 and 1, a
family's birds are ordered with parents before their chicks, a bird that's called its own ancestor
really is, a family that's summed has no slip in its rows as you wrote them, a bird whose sex only
the sums can tell couldn't be of the other, and the pairs that the search chose for a plan fit in
the cages and can't be bettered. The proofs above rely on the last five.
