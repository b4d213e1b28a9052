# Notes

## Open questions
- **How common is the gene in birds from outside?** No chance can be worked out without this, and
  the spec doesn't give it. The keeper can set it. Otherwise 1 copy in 20 is assumed, and every
  report says what was assumed.
- **Which pairing is best?** The spec says both "most likely to settle the question" and "what their
  next clutch would reveal", and these differ: a bird at 99% is easy to settle, but little is
  learned. Both are shown. The ranking is by what's revealed, unless the keeper asks for the other.
- **What is "the family involved"?** Here it's every bird that is linked to the impossible records
  through parents and chicks, since one wrong record can shift the odds of any of them.
- **How closely related may a pair be if the keeper doesn't say?** Not at all.
- **May a bird be paired if only its color tells its sex?** With a sex-linked color, the pale chick
  of two ordinary parents has to be a hen, and is often the best mate for a test. But a bird whose
  sex is blank, and that has had no chicks, is never paired, since it may be too young. The keeper
  has to fill in its sex, and isn't told so.
- **Can the next clutch be sexed?** It's taken to be too young, and is judged only by how many of its
  chicks are colored. If it could be, a sex-linked pairing could reveal more than is shown.

## Rules that must always hold
1. Each bird's chance is exact. It counts every way that the gene could have come down to give
   the birds that I saw, including the chicks that looked ordinary.
2. For a sex-linked color, a male has two copies, and a female has one, which is her father's.
3. If my records are impossible, I'm told which family, and get no odds or pairings for it.
   Records that could be true are never called impossible.
4. I'm never told to pair birds that are more closely related than I allow. A pair is always a male
   and a female that I can breed from.
5. No permitted pairing would tell me more than the ones that are listed above it.
6. A bird is shown as 0% or 100% only if that is certain.
7. The rows of a conflict can't all be true, even if every other row were blank, and none of them
   could be left out.

## Other rules
- Names and words are matched without regard to case or the spaces around them.
- `?` and `unknown` mean the same as a blank, so neither can be a bird's name. Under `breed`
  they're refused, since a blank there means yes.
- A row that can't be read stops the whole run, since it may belong to any family.
- A bird that is recorded as a father is taken to be male, and a mother female. A parent of the wrong
  sex, or a bird that is its own ancestor, makes its family impossible.
- A conflict's last bird is in no later conflict, so mending it may bring another to light.
- A conflict shows a father as male and a mother as female, even if their sexes are blank. If it
  depends on such a sex, it lists a chick's row that gives it.
- A clutch settles the question if it proves that one of its parents, which was in doubt, has the
  gene or lacks it.
- Settles is shown as 0% only if no clutch could settle the question, and is never shown as 100%.
- Pairings that tie, to nine decimal places, are ordered by the other measure, then with the less
  related pair first, and then as in the records. One that would reveal nothing isn't listed.
- A bird may be in several of the listed pairings, since each is judged by itself.
- The birds of a family that gets no odds are never paired.
- If one family is impossible and another is too interbred to sum, the exit code is 1.
