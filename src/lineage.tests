import ./model
import ./samples { birds_of, random_birds, shuffled }

test "a family whose tree can't exist has no lineage, whatever the others have" {
  slip = each("A,f,,, B,,,A, C,,,,B", "A,,,, B,,,A, C,,,,A", "A,,,B, B,,,A, C,,,,")
  found = of_each(birds_of("{slip} X,,pale,, Y,,pale,, Z,,ordinary,X,Y"))
  expect found[0] is none and found[1] is none
  expect found[3..].all(lineage => lineage is some(whole) and whole.tree.rows.sorted() == [3, 4, 5])
}

test "a bird's lineage gives its relatedness to any bird of the records" (seed: u64) {
  flock = shuffled(seed, random_birds(seed, 12))
  for a, found in of_each(flock) {
    lineage = found else panic("these trees could exist")
    relatives = Kinship.of(lineage.tree)
    for b in 0..flock.size {
      expect F64(lineage.between(a, b, relatives)) / F64(kinship.whole)
        == model.relatedness(flock, a, b)
    }
  }
}
