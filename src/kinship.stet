// How closely two birds are related: twice the chance that a copy of a gene drawn from each comes
// from the same copy in a recorded ancestor. That's 1/2 for a parent and a chick or for full
// siblings, 1/4 for half siblings and 1/8 for first cousins. Inbreeding raises it, to at most 2.
import ./family { Family }
import ./records { Bird }
import ./share { Share }

// Relatedness is counted in parts of this. It's exact unless two birds are linked by a chain of
// more than 60 parents and chicks, and then it's rounded up, which errs toward refusing a pairing.
pub const whole = 1 << 60

pub type Relatedness = Int where 0 <= it <= 2 * whole

// A bird is half as related to an older bird as its two parents are together.
pub spec fn related(birds: [Bird], a: Int, b: Int) -> Int {
  claim result >= 0
  decreases max(a, b)

  (older, younger) = (min(a, b), max(a, b))
  if older < 0 or younger >= birds.size { return 0 }
  father = parent_position(birds[younger].father, younger)
  mother = parent_position(birds[younger].mother, younger)
  if a == b { return whole + (related(birds, father, mother) + 1) / 2 }
  (related(birds, father, older) + related(birds, mother, older) + 1) / 2
}

// This is -1 for a parent that isn't recorded, which is related to no bird.
spec fn parent_position(parent: Size?, chick: Int) -> Int {
  if parent is some(at) and at < chick { at } else { -1 }
}

// `rows[a][b]` is for birds a and b, where b <= a.
pub type Kinship { rows: List<List<Relatedness>> }

pub spec fn Kinship.describes(self, birds: [Bird]) -> Bool {
  every a in 0..@rows.size {
    @rows[a].size == a + 1 and every b in 0..=a { @rows[a][b] == related(birds, a, b) }
  }
}

pub fn Kinship.of(family: Family) -> Kinship {
  claim result.describes(family.birds)

  var kinship = Kinship { rows: [] }
  for position, bird in family.birds {
    invariant kinship.rows.size == position and kinship.describes(family.birds)

    var row = List<Relatedness>()
    for older in 0..position {
      invariant row.size == older
        and every b in 0..older { row[b] == related(family.birds, position, b) }

      row.push((kinship.between(bird.father, older) + kinship.between(bird.mother, older) + 1) / 2)
    }

    row.push(whole + (kinship.between(bird.father, bird.mother) + 1) / 2)
    kinship.rows.push(row)
  }

  kinship
}

pub fn Kinship.between(self, first: Size?, second: Size?) -> Relatedness {
  (some(a), some(b)) = (first, second) else return 0
  @rows[max(a, b)][min(a, b)]
}

pub fn is_within(relatedness: Relatedness, limit: Share) -> Bool {
  claim result == (relatedness * limit.denominator <= limit.numerator * whole)

  i128(relatedness) * i128(limit.denominator) <= i128(limit.numerator) * i128(whole)
}
