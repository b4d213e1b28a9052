# Hidden Colors in the Aviary

`aviary` is a command for a bird keeper who has seen a pale chick hatch from two ordinary parents.
From your family records, it works out each bird's exact chance of carrying the hidden color gene.
It then ranks the pairings whose next clutch would tell you most, or plans your cages for a season.

## A first run
The file examples/aviary.csv has these records:

```
name,sex,looks,father,mother,breed
Bima,male,ordinary,,,no
Sari,female,ordinary,,,yes
Putih,female,pale,Bima,Sari,yes
Jaka,male,ordinary,Bima,Sari,yes
Ayu,female,ordinary,Bima,Sari,yes
Raden,male,ordinary,,,yes
Melati,female,ordinary,,,yes
Kecil,,ordinary,Jaka,Melati,
Gilang,male,ordinary,Raden,Ayu,yes
```

Build the program with `stet release -o out/aviary`, and then run it:

```
$ out/aviary examples/aviary.csv --color recessive --max-related 25% --top 3
The color is recessive. Its gene's frequency in outside birds is taken to be 1/20.

Bird    Sex     Looks     Has the gene  Exactly
Bima    male    ordinary          100%  1
Sari    female  ordinary          100%  1
Putih   female  colored           100%  1
Jaka    male    ordinary        66.13%  41/62
Ayu     female  ordinary        66.13%  41/62
Raden   male    ordinary         8.06%  5/62
Melati  female  ordinary         8.06%  5/62
Kecil   ?       ordinary        35.48%  11/31
Gilang  male    ordinary        35.48%  11/31

The best pairings within --max-related 1/4, for a clutch of 4:

Rank  Male    Female  Related    Reveals  Settles
   1  Gilang  Putih    25.00%  0.80 bits   33.27%
   2  Gilang  Sari     25.00%  0.48 bits   24.26%
   3  Raden   Putih        0%  0.36 bits    7.56%

Reveals: what the clutch would tell you on average. 1 bit answers a fifty-fifty question.
Settles: the chance that it proves whether a doubtful parent has the gene.
```

Each pairing is judged by itself, so a bird may be in several. Its clutch is judged unsexed, by how
many of the chicks are colored.

## The records
The records are a CSV file, or `-` for standard input, with a row for each bird in any order. **List
the chicks that looked ordinary too,** and birds that are dead or sold, since each one is evidence.

| Column | Holds |
|-|-|
| `name` | A name or a ring number. |
| `sex` | `male` (`m`, `cock`), `female` (`f`, `hen`), or blank if you don't know. |
| `looks` | `ordinary`, `colored` (`pale`), or blank if you never saw the bird. |
| `father`, `mother` | The name of another row, or blank if you don't know. |
| `breed` | Optional. `yes`, `no` to keep the bird out of the pairings, or blank. |

Each blank parent counts as a different, unrelated bird from outside. If two birds share a parent
that you never saw, give that parent a row, or they won't count as related.

A blank sex is filled in if the records allow only one, and is otherwise shown as `?`. A father is
male, and a mother is female. A sex-linked color can tell it too, by all of the family's records.
For instance, a colored chick of an ordinary mother is a hen.

Any other column is ignored, and a warning lists it. One with no heading is listed by its place,
unless it's blank. Another warning lists each row that takes several lines. Check those, since two
ditto marks (`"`) make one cell of all that's between them, and any bird there is lost.

## Who is paired
A pair is always a cock and a hen within `--max-related`. A bird is left out if:
- its sex is unknown, or its family gets no odds;
- it's marked `no`, which is how to leave out one that's dead, sold or too young;
- its looks are blank, and it isn't marked `yes`;
- you doubt it; or
- the colors make it a hen though a doubted row has it as a father, or a cock though one has it as a
  mother. The table shows what the colors tell, and a warning names the bird and that chick.

## Planning the cages
A bird can be in only one cage, so `--cages` prints a plan in place of the ranking:

```
out/aviary examples/aviary.csv --color recessive --max-related 25% --cages 3 \
    --keep Jaka,Melati --apart Gilang,Putih
```

Of the permitted pairings that would reveal something, the plan takes those with the greatest total
Reveals, or Settles with `--rank-by settles`, even if that leaves a cage empty. Cages of close
relatives may partly answer the same question, and so tell you less than that total.

`--keep` gives two bonded birds a cage, even if they'd reveal nothing. `--apart` keeps two birds out
of one cage, though each may have another mate. Give either as often as you need. A name with a
comma goes in quotes, as in `--keep 'Putih,"Raden, old"'`.

The run is refused if a value isn't two different birds of yours, a bird is kept with two mates, a
pair is both kept and apart, or there are more kept pairs than cages. It's also refused if a kept
pair isn't permitted. But if any kept bird's family gets no odds, the report says that there's no
plan, in place of that last refusal.

## Impossible records
If a family's records can't be true, the report names its birds and the rows that conflict, and only
the other families get odds. In examples/conflict.csv an ordinary hen has a pale son, which can't be
if the color is sex-linked. If you can't check such a row, `--doubt` sets it aside:

```
out/aviary examples/conflict.csv --color sex-linked
out/aviary examples/conflict.csv --color sex-linked --doubt Putih
```

The odds, the conflicts and the sexes are then worked out as if that bird's looks, father and mother
were blank. Its recorded sex and its chicks still count. Its parents also still count toward how
related other birds are, since they may well be right. Give `--doubt` once for each bird. The whole
value is one name, commas and all, and a name that no bird has is refused.

A parent of the wrong sex, or a bird that's its own ancestor, is a slip that you have to mend. Its
whole family is reported as impossible, whatever you doubt.

## Options and exit codes
| Option | Default | Sets |
|-|-|-|
| `--color` | required | `recessive`, or `sex-linked`, where a male has two copies and a female one. |
| `--max-related` | `0` | How related a pair may be. First cousins are `12.5%`, half siblings `25%`, and siblings or a parent and chick `50%`. It's twice their chicks' inbreeding coefficient. |
| `--frequency` | `1/20` | The share of copies that are the color gene in outside birds. It's a guess, which every report states, so try others. |
| `--clutch` | `4` | How many chicks to expect, up to 100. |
| `--rank-by` | `reveals` | `settles` puts the likeliest proof first. |
| `--top` | `10` | How many pairings to list. It has no effect on a plan. |
| `--cages` | off | How many cages to plan. |
| `--keep`, `--apart` | none | Two birds that always share a cage, or never do. Both need `--cages`. |
| `--doubt` | none | A bird whose looks and parents the odds ignore. |
| `--exact` | off | Prints fractions that are too long for the table. |
| `--max-cases` | `10000000` | How many sums to hold in memory for one family. |

The exit code is 1 if a family's records are impossible, 2 if the options or the records are
refused, 3 if the output was lost, and 4 if a family is too interbred to sum.

## Limits
The work grows quickly with interbreeding. If the program finds no way to sum a family within
`--max-cases`, it names that family as too interbred, and gives it no odds.
- **200 birds can be too many.** Colonies of 200, with each chick's parents drawn afresh from the 40
  birds before it, were too interbred to sum.
- **Near the limit, the order of the rows can decide whether a family gets odds.**

Flocks of about 350, from seven generations of twelve or thirteen pairs, took from 2 seconds to a
minute on four cores, and up to 700 MB. Marking dead and sold birds `no` saves most of that time.
For a thousand unrelated cocks and as many hens, listing every pairing took under a second and about
400 MB, and planning a thousand cages took half a minute.

## What is proved and what is only tested
**The chances, Reveals and Settles are only tested.** The proofs start after your rows are read, and
end before the report is printed. None rules out a crash, or says how long a run takes.

### Proved
- **Impossible records.** Each bird is in exactly one family. A family is called impossible if, and
  only if, its rows can't all be true, and then it gets no odds or pairings. The rows that are
  listed as a conflict contradict each other, and none could be left out.
- **Doubts.** Just the birds that you name are doubted. Only their looks and parents are set aside,
  and those always are, unless the family is reported for a slip. What's proved of impossible
  records and of sexes is about your rows with that done.
- **Pairs.** Every pair in a ranking or a plan, even a kept one, is a cock and a hen, and no row has
  its hen as a father or its cock as a mother. Neither bird is doubted or marked `no`, and one whose
  looks are blank is marked `yes`. They're within your limit by all the parents that you wrote down,
  so a limit of 0 allows no shared ancestor.
- **The ranking** is in order of the program's own figures, to nine decimal places. A permitted
  pairing that would reveal something is left out only if the list is full of ones that are as good.
- **A plan** never uses a bird twice, or more cages than you have. It has every kept pair, and none
  that you keep apart. By the same figures, no other way to fill the remaining cages is better.
- **The table.** A bird has a sex only if the other would be impossible. A chance is rounded to 0%
  or 100% only if its fraction is exactly 0 or 1.
- **Inheritance.** For a sex-linked color, a male has two copies, and a female has one, which is her
  father's. A chick of two recorded parents gets the gene only from a parent that has it.

Some of those proofs rest on checks that are made on every run, and stop the program if they fail.
They check that no plan is better, that parents are ordered before their chicks, that a bird which
is called its own ancestor is so, that a family which is summed has no slip, and that a sex which
only the sums can tell is sure.

### Only tested
These are compared with a slow model that shares no logic with the program, in random flocks:
- The chances match exactly, for every bird in flocks of up to 40 and a sample in flocks of 400.
- Reveals and Settles match to nine places, and the same pairs are found to reveal nothing.
- Relatedness isn't overstated, and every sex that the colors tell is found.
- The search finds a plan, breaks its last ties rightly, and puts the cages in order.
- A parent's sex is disputed only if the colors go against a doubted row.

Other tests cover reading the options and the records, naming a parent of the wrong sex, the
warnings and refusals, the printed report and its totals, the exit code, and the speed on large
flocks.

## Working on it
src/main.stet is the command, and src/promises.stet has the main claims. Each module's tests are
beside it, the model is src/model.tests, and src/command/ has the tests of the whole command by
subject. The scripts in test/ run the built program on large flocks. NOTES.md has the finer rules.
To check a change, run `stet prove --thorough`, and then `stet test --thorough --scripts`.
