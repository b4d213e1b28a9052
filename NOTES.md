# Notes

## Open questions
None.

## Rules that must always hold
With `--doubt`, rules 1, 3, 7 and 8 are about my records as rule 11 reads them.

1. Each bird's chance is exact. It counts every way that the gene could have come down to give
   the birds that I saw, including the chicks that looked ordinary.
2. For a sex-linked color, a male has two copies, and a female has one, which is her father's.
3. If my records are impossible, I'm told which family, and get no odds or pairings for it.
   Records that could be true are never called impossible.
4. I'm never told to pair birds that are more closely related than I allow, by all the parents that
   I wrote down, or one that I've marked `no` or doubted, even in a kept pair. A pair is always a
   male and a female.
5. No permitted pairing would tell me more than the ones that are listed above it.
6. A bird is shown as 0% or 100% only if that is certain.
7. The rows of a conflict can't all be true, even if every other row were blank, and none of them
   could be left out.
8. A bird is shown or paired as a cock or a hen only if my records leave no doubt of it, and then
   it's always shown so in the table.
9. A plan never uses a bird twice, or more cages than I have. It has every kept pair, and none that
   I keep apart.
10. No other such plan of permitted pairings has a greater total.
11. With `--doubt`, each chance is exactly what my records would give with the doubted birds' looks,
    fathers and mothers blank. So are the conflicts, the sexes, and which birds lose their odds. But
    a family with a parent of the wrong sex, or a bird that's its own ancestor, is reported whole,
    just as without `--doubt`.
12. I'm told of every row that takes several lines, and of every ignored column that holds anything.
13. A recorded father is never paired as a hen, nor a recorded mother as a cock, whatever I doubt.
14. A bird that I never saw is never paired, unless I've marked it `yes`.

## Other rules
- The gene's frequency in outside birds is 1/20 unless the keeper sets it, and every report gives
  it.
- The ranking is by Reveals unless the keeper asks for Settles. Both are shown.
- The family involved in impossible records is every bird that is linked to them through parents
  and chicks.
- A pair may not be related at all unless the keeper allows it.
- The next clutch is judged unsexed, by how many of its chicks are colored.
- Names and words are matched without regard to case or the spaces around them.
- `?` and `unknown` mean the same as a blank, so neither can be a bird's name. Under `breed`
  they're refused, since a blank there means yes for a bird that was seen.
- A row that can't be read stops the whole run, since it may belong to any family.
- The header and a blank row are listed too if they take several lines. That warning comes even if
  the records are then refused, since a swallowed row may be why, but it stops at a misplaced quote.
- A column with no heading is warned of even if it holds only `?`. The ignored columns are listed
  once all the rows can be read.
- A bird that is recorded as a father is taken to be male, and a mother female. A parent of the
  wrong sex, or a bird that is its own ancestor, makes its family impossible.
- A bird that is both a father and a mother is reported with its first chick in the records for
  each role.
- A conflict's last bird is in no later conflict, so mending it may bring another to light.
- A conflict shows a father as male and a mother as female, even if their sexes are blank. If it
  depends on such a sex, it lists a chick's row that gives it. It never shows a sex that only the
  colors tell.
- A clutch settles the question if it proves that one of its parents, which was in doubt, has the
  gene or lacks it.
- Settles is shown as 0% only if no clutch could settle the question, and is never shown as 100%.
- Pairings that tie, to nine decimal places, are ordered by the other measure, then with the less
  related pair first, and then as in the records. One that would reveal nothing isn't listed.
- A bird may be in several of the listed pairings, since each is judged by itself.
- The birds of a family that gets no odds are never paired.
- A very interbred family may get its odds in one order of the rows, and not in another.
- If one family is impossible and another is too interbred to sum, the exit code is 1.
- Plans that tie, with each figure to nine decimal places, go by the total of the other measure,
  then by the smaller total relatedness, and then to the one with the highest-ranked pairing that
  the other lacks. So a pair whose figures are both 0 to nine places gets a spare cage only if it's
  unrelated. If that leaves no pair, the report says that none would reveal anything.
- A plan's cages are in the ranking's order, where a kept pair that would reveal nothing counts as 0
  on both measures.
- A plan's totals are added up before they're rounded, to two places. They read `0` only if they're
  nothing, and `<0.01` if they're tiny.
- The two names after `--keep` or `--apart` are separated by a comma, even if the records use
  semicolons. Naming a pair again, in either order, changes nothing.
- If several kept birds are in families that get no odds, the first in the records is named.
- If a kept bird's family gets no odds, no kept pair is refused for not being permitted, even one
  with a doubted bird.
- If no family at all gets odds and no bird is kept, there's no "No plan" line, as there's no
  ranking.
- A kept pair with a doubted bird is refused as doubted, whatever else keeps it from being
  permitted. If both are doubted, the first in the records is named.
- A bird that is both a father and a mother counts as a parent of the wrong sex, so doubting one of
  its chicks doesn't bring the odds back.
- Each bird whose sex a doubted row disputes gets its own line of warning, in the order of the
  records, even if it's marked `no`. If its family gets no odds, or the run is refused, it gets
  none.
- A kept bird that's marked `no` is refused as that, even if its looks are blank too. If neither
  bird of a kept pair can breed, the first in the records is named.
