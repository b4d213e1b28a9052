// Keeps each family's tree as the keeper wrote it down, which is what relatedness goes by, and
// who is a father or a mother.
import ./copies
import ./family { Family }
import ./genetics { Sex }
import ./kinship { Kinship, Relatedness }
import ./records { Bird }

// `positions` says where each of the tree's birds is in it, by that bird's row in the records.
pub data Lineage { tree: Family, positions: Map<Size, Size> }

// It has birds of the flock as they were recorded, and all of their parents and chicks.
pub spec fn Lineage.is_true_to(self, flock: [Bird]) -> Bool {
  copies.are_true_copies(@tree.birds, @tree.rows, flock)
    and family.keeps_chicks_with_parents(flock, @tree.rows)
    and @has_positions()
}

spec fn Lineage.has_positions(self) -> Bool {
  (every row in @tree.rows { @positions.has(row) })
    and every row, at in @positions { @tree.rows.get(at) == row }
}

// Each row's lineage is true to the flock and has that row, and none of its other rows lacks one.
pub spec fn are_right(lineages: [Frozen<Lineage>?], flock: [Bird]) -> Bool {
  lineages.size == flock.size and every row, found in lineages {
    if found is some(whole) {
      whole.is_true_to(flock)
        and whole.tree.rows.has(row)
        and every other in whole.tree.rows { other < lineages.size and lineages[other] is not none }
    }
  }
}

// For each row of the records, its family's lineage, or none if that family has a parent of the
// wrong sex or a bird that's its own ancestor.
pub fn of_each(flock: [Bird]) -> List<Frozen<Lineage>?> {
  claim are_right(result, flock)

  var lineages = List<Frozen<Lineage>?>()
  lineages.grow_to(flock.size, none)
  for rows in family.split(flock) {
    invariant are_right(lineages, flock)

    tree = Family.of(flock, rows) catch _ { continue }
    found = Frozen.of(Lineage.of(tree))
    spec before = lineages
    for done, row in rows {
      invariant lineages.size == flock.size and every at in 0..flock.size {
        identical(lineages[at], if rows[..done].has(at) { some(found) } else { before[at] })
      }

      lineages[row] = found
    }
  }

  lineages
}

fn Lineage.of(take tree: Family) -> Lineage {
  claim result.tree == tree and result.has_positions()

  var positions = Map<Size, Size>()
  for position, row in tree.rows { positions[row] = position }
  Lineage { tree, positions }
}

// The sex that's recorded for the bird in this row of the records, or that any chick's row gives
// it.
pub fn Lineage.sex_of(self, row: Size) -> Sex? { @tree.birds.get(try @positions.get(row))?.sex }

// Of the birds in two rows of the records. One that's outside this lineage is related to none in
// it.
pub spec fn Lineage.related(self, a: Size, b: Size) -> Int {
  (some(first), some(second)) = (@positions.get(a), @positions.get(b)) else return 0
  kinship.related(@tree.birds, first, second)
}

// The same, for the program. `relatives` is for this lineage's tree.
pub fn Lineage.between(self, a: Size, b: Size, relatives: Kinship) -> Relatedness {
  proved require relatives.describes(@tree.birds)
  claim result == @related(a, b)

  relatives.between(@positions.get(a), @positions.get(b))
}
