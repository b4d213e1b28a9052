// Sets aside the records that the keeper doubts.
import ./family
import ./lineage { Lineage }
import ./records { Bird, Records }
import ./roster { is_called }

// Marks the birds that have these names as doubted.
pub fn mark(names: [Text], written: Records) -> List<Bird> {
  claim fails == any name in names {
    not any bird in written.birds { is_called(bird, name) }
  }

  claim if succeeds {
    result.size == written.birds.size and every row, bird in written.birds {
      result[row] == Bird { ..bird, is_doubted: any name in names { is_called(bird, name) } }
    }
  }

  doubted = Set.of(names.map(name => written.roster.row_of(name)))
  List.filled_by(written.birds.size, row => Bird {
    ..written.birds[row],
    is_doubted: doubted.has(row),
  })
}

// The row is as it was written, but if the bird is doubted, its looks and parents are blank.
pub spec fn is_heeded(believed: [Bird], flock: [Bird], row: Int) -> Bool {
  (some(now), some(was)) = (believed.get(row), flock.get(row)) else return false
  if not was.is_doubted { return now == was }
  now == Bird { name: was.name, line: was.line, sex: was.sex, breed: was.breed, is_doubted: true }
}

// Nothing differs but what's doubted.
pub spec fn are_believed(believed: [Bird], flock: [Bird]) -> Bool {
  believed.size == flock.size and every row in 0..flock.size {
    believed[row] == flock[row] or is_heeded(believed, flock, row)
  }
}

// The records that the odds go by, in which a doubted bird is one from outside that nobody saw. A
// family that has no lineage is left as it is, so that its slip is reported.
pub fn set_aside(flock: [Bird], lineages: [Frozen<Lineage>?]) -> List<Bird> {
  claim are_believed(result, flock)
  claim every row in 0..flock.size {
    if lineages.get(row) is some(some(_)) { is_heeded(result, flock, row) }
  }

  List.filled_by(flock.size, row => {
    if flock[row].is_doubted and lineages[row] is not none {
      Bird { ..flock[row], looks: none, father: none, mother: none }
    } else {
      flock[row]
    }
  })
}

// A doubt may split a family, but never joins two.
pub proof fn join_no_families(believed: [Bird], flock: [Bird], rows: [Size], side: [Size]) {
  require are_believed(believed, flock), family.are_linked(believed, rows)
  require family.keeps_chicks_with_parents(flock, side), rows.size > 0, side.has(rows[0])
  claim every row in rows { side.has(row) }
}
