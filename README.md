# Hidden Colors in the Aviary

`aviary` gives each bird's exact chance of carrying a hidden color gene, from its relatives'
plumage, and ranks the pairings whose next clutch would tell you most.

Build it with `stet release -o out/aviary`. Then, with the records in examples/aviary.csv:

```
name,sex,looks,father,mother,breed
Bima,male,ordinary,,,no
Sari,female,ordinary,,,yes
Putih,female,pale,Bima,Sari,yes
Jaka,male,ordinary,Bima,Sari,yes
Ayu,female,ordinary,Bima,Sari,yes
Raden,male,ordinary,,,yes
Melati,female,ordinary,,,yes
Kecil,,ordinary,Jaka,Melati,
Gilang,male,ordinary,Raden,Ayu,yes
```

```
$ out/aviary examples/aviary.csv --color recessive --max-related 25% --top 3
The color is recessive. Its gene's frequency in outside birds is taken to be 1/20.

Bird    Sex     Looks     Has the gene  Exactly
Bima    male    ordinary          100%  1
Sari    female  ordinary          100%  1
Putih   female  colored           100%  1
Jaka    male    ordinary        66.13%  41/62
Ayu     female  ordinary        66.13%  41/62
Raden   male    ordinary         8.06%  5/62
Melati  female  ordinary         8.06%  5/62
Kecil   ?       ordinary        35.48%  11/31
Gilang  male    ordinary        35.48%  11/31

The best pairings within --max-related 1/4, for a clutch of 4:

Rank  Male    Female  Related    Reveals  Settles
   1  Gilang  Putih    25.00%  0.80 bits   33.27%
   2  Gilang  Sari     25.00%  0.48 bits   24.26%
   3  Raden   Putih        0%  0.36 bits    7.56%

Reveals: what the clutch would tell you on average. 1 bit answers a fifty-fifty question.
Settles: the chance that it proves whether a doubtful parent has the gene.
```

## The records
They're a CSV file, or `-` for standard input, with a row for each bird in any order. **List the
chicks that looked ordinary too,** and birds that are dead or sold, since each one is evidence.

| Column | Holds |
|-|-|
| `name` | A name or a ring number. |
| `sex` | `male` (`m`, `cock`), `female` (`f`, `hen`), or blank if you don't know. |
| `looks` | `ordinary`, `colored` (`pale`), or blank if you never saw the bird. |
| `father`, `mother` | The name of another row, or blank if you don't know. |
| `breed` | Optional. `no` keeps a bird out of the pairings. Blank means `yes`. |

Each blank parent counts as a different, unrelated bird from outside. If two birds share a parent
that you never saw, give that parent a row, or they won't count as related.

## Options
| Option | Default | Sets |
|-|-|-|
| `--color` | required | `recessive`, or `sex-linked`, where a male has two copies and a female one. |
| `--max-related` | `0` | How related a pair may be. First cousins are `12.5%`, half siblings `25%`, and siblings or a parent and chick `50%`. It's twice their chicks' inbreeding coefficient. |
| `--frequency` | `1/20` | The share of copies that are the color gene in outside birds. It's a guess, so try others. |
| `--clutch` | `4` | How many chicks to expect, up to 100. |
| `--rank-by` | `reveals` | `settles` puts the likeliest proof first. |
| `--top` | `10` | How many pairings to list. |
| `--exact` | off | Prints fractions that are too long for the table. |
| `--max-cases` | `10000000` | How many sums to hold in memory for one family. |

It exits with 1 if a family's records are impossible. It then names the family and the birds that
conflict, and gives odds only for the other families. It exits with 2 if the options or the records
can't be read, and with 3 if the output was lost.

The work grows quickly with interbreeding. A few hundred birds take about a second, and 600 from ten
interbred generations took 4 seconds, or 36 if all could still breed. A family that needs more than
`--max-cases` is named and gets no odds, and the exit code is 4. A thousand birds from ten
generations of twenty pairs was too many.

## What's checked
**Proved**
- The ranking holds only pairs of a male and a female that can breed, and if they're in one family,
  their relatedness is within your limit. A parent and its chick count as at least 50% related, and
  birds that share a parent as at least 25%. Grouping birds into families is only tested.
- For a sex-linked color, a male has two copies, and a female has one, which is her father's and
  always shows. A chick of two recorded parents gets the gene only from a parent that has it.
- The search for conflicting looks never rejects a family that some inheritance could explain. That
  the rules it uses allow every bird and every chick that could occur is only tested.
- A bird's chance is rounded to the nearest 0.01%, and never to 0% or 100% unless it's certain.

**Only tested**
- The chances themselves, that every impossible family is found, and the ranking. They're compared
  with a model that lists every inheritance, on random flocks of up to seven birds. A bird's chance
  has to match exactly. Reveals and Settles are worked out in floating point, and have to match to
  nine places.
- Reading the records, finding parents of the wrong sex or birds that are their own ancestors, and
  printing the report.

**Checked on every run:** a bird's chance is between 0 and 1, and at least one inheritance fits its
family.
