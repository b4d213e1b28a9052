import ./samples { family_of, random_birds }

// Of the last two birds.
fn relatedness(rows: Str) -> Int {
  family = family_of(rows)
  Kinship.of(family).between(family.birds.size - 2, family.birds.size - 1)
}

test "parents, siblings and cousins are as related as the textbook says" {
  siblings = "A,,,, B,,,, C,,,A,B D,,,A,B"
  expect relatedness("A,,,, B,,,,") == 0
  expect relatedness("A,,,, B,,,A,") == whole / 2
  expect relatedness(siblings) == whole / 2
  expect relatedness("A,,,, C,,,A, D,,,A,") == whole / 4
  expect relatedness("{siblings} E,,,C, F,,,,D") == whole / 8
  expect relatedness("{siblings} E,,,C,D F,,,C,D") == whole / 4 * 3
}

test "a very distant relative never counts as unrelated" {
  line = List.filled_by(100, i => "b{i + 1},,,b{i},").join(" ")
  found = Kinship.of(family_of("b0,,,, {line}")).between(0, 100)
  expect not is_within(found, Share { numerator: 0, denominator: 1 })
}

test "a pair that's exactly as related as the limit is within it" {
  eighth = Share { numerator: 1, denominator: 8 }
  expect is_within(whole / 8, eighth) and not is_within(whole / 8 + 1, eighth)
}

// Gives each copy from outside its own number, and hands copies down as the bits of `coins` say.
fn drop_genes(birds: [Bird], coins: Int) -> List<[Int; 2]> {
  var copies = List<[Int; 2]>()
  for position, bird in birds {
    var own = [2 * position, 2 * position + 1]
    for side, parent in [bird.father, bird.mother] {
      if parent is some(at) { own[side] = copies[at][(coins >> (2 * position + side)) & 1] }
    }

    copies.push(own)
  }

  copies
}

test "relatedness is how often two birds' copies are the same one" (seed: u64) {
  birds = random_birds(seed, 6)
  kinship = Kinship.of(Family { birds })
  drops = List.filled_by(1 << 12, coins => drop_genes(birds, coins))
  for a in 0..6 {
    for b in 0..6 {
      same = drops.sum(copies => copies[a].sum(mine => copies[b].count(theirs => mine == theirs)))
      expect kinship.between(a, b) == 2 * same * (whole / (4 * drops.size))
    }
  }
}
