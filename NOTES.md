# Notes

## Open questions
- **Should a bird that is "recorded as both a father and a mother" be reported with its chicks?**
  That message gives only the bird's own line, though the mistake is in a chick's row. It's the same
  for a recessive color, and isn't one of the conflicts under "These can't all be true".

## Rules that must always hold
1. Each bird's chance is exact. It counts every way that the gene could have come down to give
   the birds that I saw, including the chicks that looked ordinary.
2. For a sex-linked color, a male has two copies, and a female has one, which is her father's.
3. If my records are impossible, I'm told which family, and get no odds or pairings for it.
   Records that could be true are never called impossible.
4. I'm never told to pair birds that are more closely related than I allow, or one that I've
   marked `no`. A pair is always a male and a female.
5. No permitted pairing would tell me more than the ones that are listed above it.
6. A bird is shown as 0% or 100% only if that is certain.
7. The rows of a conflict can't all be true, even if every other row were blank, and none of them
   could be left out.
8. A bird is shown or paired as a cock or a hen only if my records leave no doubt of it, and then
   it's always shown so in the table.

## Other rules
- The gene's frequency in outside birds is 1/20 unless the keeper sets it, and every report gives it.
- The ranking is by Reveals unless the keeper asks for Settles. Both are shown.
- The family involved in impossible records is every bird that is linked to them through parents
  and chicks.
- A pair may not be related at all unless the keeper allows it.
- The next clutch is judged unsexed, by how many of its chicks are colored.
- Names and words are matched without regard to case or the spaces around them.
- `?` and `unknown` mean the same as a blank, so neither can be a bird's name. Under `breed`
  they're refused, since a blank there means yes.
- A row that can't be read stops the whole run, since it may belong to any family.
- A bird that is recorded as a father is taken to be male, and a mother female. A parent of the wrong
  sex, or a bird that is its own ancestor, makes its family impossible.
- A conflict's last bird is in no later conflict, so mending it may bring another to light.
- A conflict shows a father as male and a mother as female, even if their sexes are blank. If it
  depends on such a sex, it lists a chick's row that gives it. It never shows a sex that only the
  colors tell.
- A clutch settles the question if it proves that one of its parents, which was in doubt, has the
  gene or lacks it.
- Settles is shown as 0% only if no clutch could settle the question, and is never shown as 100%.
- Pairings that tie, to nine decimal places, are ordered by the other measure, then with the less
  related pair first, and then as in the records. One that would reveal nothing isn't listed.
- A bird may be in several of the listed pairings, since each is judged by itself.
- The birds of a family that gets no odds are never paired.
- If one family is impossible and another is too interbred to sum, the exit code is 1.
