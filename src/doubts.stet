// Sets aside the records that the keeper doubts.
import unicode
import ./family
import ./lineage { Lineage }
import ./records { Bird }

pub data NoSuchBird { name: Text }

spec fn is_called(bird: Bird, name: Str) -> Bool {
  unicode.name_key(bird.name) == unicode.name_key(name)
}

// Marks the birds that have these names as doubted.
pub fn mark(names: [Text], flock: [Bird]) -> List<Bird> {
  claim fails == any name in names {
    not any bird in flock { is_called(bird, name) }
  }

  claim if succeeds {
    result.size == flock.size and every row, bird in flock {
      result[row] == Bird { ..bird, is_doubted: any name in names { is_called(bird, name) } }
    }
  }

  known = Set.of(flock.map(bird => unicode.name_key(bird.name)))
  if names.first_where(name => not known.has(unicode.name_key(name))) is some(unknown) {
    fail NoSuchBird { name: unicode.trim(unknown) }
  }

  doubted = Set.of(names.map(name => unicode.name_key(name)))
  flock.map(bird => Bird { ..bird, is_doubted: doubted.has(unicode.name_key(bird.name)) })
}

// The row is as it was written, but if the bird is doubted, its looks and parents are blank.
pub spec fn is_heeded(believed: [Bird], flock: [Bird], row: Int) -> Bool {
  (some(now), some(was)) = (believed.get(row), flock.get(row)) else return false
  if not was.is_doubted { return now == was }
  now == Bird { name: was.name, line: was.line, sex: was.sex, breed: was.breed, is_doubted: true }
}

// Nothing differs but what's doubted.
pub spec fn are_believed(believed: [Bird], flock: [Bird]) -> Bool {
  believed.size == flock.size and every row in 0..flock.size {
    believed[row] == flock[row] or is_heeded(believed, flock, row)
  }
}

// The records that the odds go by, in which a doubted bird is one from outside that nobody saw. A
// family that has no lineage is left as it is, so that its slip is reported.
pub fn set_aside(flock: [Bird], lineages: [Frozen<Lineage>?]) -> List<Bird> {
  claim are_believed(result, flock)
  claim every row in 0..flock.size {
    if lineages.get(row) is some(some(_)) { is_heeded(result, flock, row) }
  }

  List.filled_by(flock.size, row => {
    if flock[row].is_doubted and lineages[row] is not none {
      Bird { ..flock[row], looks: none, father: none, mother: none }
    } else {
      flock[row]
    }
  })
}

// A doubt may split a family, but never joins two.
pub proof fn join_no_families(believed: [Bird], flock: [Bird], rows: [Size], side: [Size]) {
  require are_believed(believed, flock), family.are_linked(believed, rows)
  require family.keeps_chicks_with_parents(flock, side), rows.size > 0, side.has(rows[0])
  claim every row in rows { side.has(row) }
}
