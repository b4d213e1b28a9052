# Notes

## Open questions
None.

## Rules that must always hold
With `--doubt`, the chances, the conflicts and the sexes are about my records as rule 7 reads them.

1. Each bird's chance is exact. It counts every way that the gene could have come down to give
   the birds that I saw, including the chicks that looked ordinary. It's shown as 0% or 100% only if
   that is certain.
2. For a sex-linked color, a male has two copies, and a female has one, which is her father's.
3. If my records are impossible, I'm told which family, and get no odds or pairings for it.
   Records that could be true are never called impossible. The rows of a conflict can't all be true,
   even if every other row were blank, and none of them could be left out.
4. Every pair, even a kept one, is a cock and a hen that I permit:
   - The table shows a bird's sex if, and only if, my records leave no doubt of it, and a bird is
     paired only as that sex. A recorded father is never paired as a hen, nor a recorded mother as a
     cock, whatever I doubt.
   - Neither bird is doubted or marked `no`, and one that I never saw is marked `yes`.
   - They're no more closely related than I allow, by all the parents that I wrote down.
5. No permitted pairing would tell me more than the ones that are listed above it.
6. A plan never uses a bird twice, or more cages than I have. It has every kept pair, and none that
   I keep apart. No other such plan of permitted pairings has a greater total.
7. With `--doubt`, each chance is exactly what my records would give with the doubted birds' looks,
   fathers and mothers blank. So are the conflicts, the sexes, and which birds lose their odds. But
   a family with a parent of the wrong sex, or a bird that's its own ancestor, is reported whole,
   just as without `--doubt`.
8. I'm told of every row that takes several lines, and of every ignored column that holds anything.

## Other rules
### Reading the records and the options
- Names and words are matched without regard to case or the spaces around them.
- `?` and `unknown` mean the same as a blank, so neither can be a bird's name. Under `breed`
  they're refused, since a blank there means yes for a bird that was seen.
- A row that can't be read stops the whole run, since it may belong to any family.
- The header and a blank row are listed too if they take several lines. That warning comes even if
  the records are then refused, since a swallowed row may be why, but it stops at a misplaced quote.
- A column with no heading is warned of even if it holds only `?`. The ignored columns are listed
  once all the rows can be read.
- The two names after `--keep` or `--apart` are separated by a comma, even if the records use
  semicolons. Naming a pair again, in either order, changes nothing.

### Families that get no odds
- The family involved in impossible records is every bird that is linked to them through parents
  and chicks.
- A bird that is both a father and a mother counts as a parent of the wrong sex, so doubting one of
  its chicks doesn't bring the odds back. It's reported with its first chick in the records for each
  role.
- A conflict's last bird is in no later conflict, so mending it may bring another to light.
- A conflict shows a father as male and a mother as female, even if their sexes are blank. If it
  depends on such a sex, it lists a chick's row that gives it. It never shows a sex that only the
  colors tell.
- If one family is impossible and another is too interbred to sum, the exit code is 1.
- If no family gets odds, there's no ranking, and no "No plan" line unless a bird is kept.
- If several kept birds are in families that get no odds, the first in the records is named.

### Rankings and plans
- Settles is shown as 0% only if no clutch could settle the question, and is never shown as 100%.
- Pairings that tie, to nine decimal places, are ordered by the other measure, then with the less
  related pair first, and then as in the records. One that would reveal nothing isn't listed.
- Plans that tie, with each figure to nine decimal places, go by the total of the other measure,
  then by the smaller total relatedness, and then to the one with the highest-ranked pairing that
  the other lacks. So a pair whose figures are both 0 to nine places gets a spare cage only if it's
  unrelated. If that leaves no pair, the report says that none would reveal anything.
- A plan's cages are in the ranking's order, where a kept pair that would reveal nothing counts as 0
  on both measures.
- A plan's totals are added up before they're rounded, to two places. They read `0` only if they're
  nothing, and `<0.01` if they're tiny.
- A kept pair that isn't permitted is refused for the first of these that applies: a bird is
  doubted, they're not surely a cock and a hen, a bird can't breed, or they're too related. If it
  applies to both birds, the first in the records is named. One that's marked `no` is refused as
  that, even if its looks are blank too.
- Each bird whose sex a doubted row disputes gets its own line of warning, in the order of the
  records, even if it's marked `no`. If its family gets no odds, or the run is refused, it gets
  none.
