// Sets aside the records that the keeper doubts.
import unicode
import ./lineage { Lineage }
import ./records { Bird }

pub data NoSuchBird { name: Text }

// Marks the birds that have these names as doubted.
pub fn mark(names: [Text], flock: [Bird]) -> List<Bird> {
  known = Set.of(flock.map(bird => unicode.name_key(bird.name)))
  if names.first_where(name => not known.has(unicode.name_key(name))) is some(unknown) {
    fail NoSuchBird { name: unicode.trim(unknown) }
  }

  doubted = Set.of(names.map(name => unicode.name_key(name)))
  flock.map(bird => Bird { ..bird, is_doubted: doubted.has(unicode.name_key(bird.name)) })
}

// The records that the odds go by, in which a doubted bird is one from outside that nobody saw, and
// that can't breed. A family that has no lineage is left as it is, so that its slip is reported.
pub fn set_aside(flock: [Bird], lineages: [Frozen<Lineage>?]) -> List<Bird> {
  List.filled_by(flock.size, row => {
    if flock[row].is_doubted and lineages[row] is not none {
      Bird { ..flock[row], looks: none, father: none, mother: none, can_breed: false }
    } else {
      flock[row]
    }
  })
}
