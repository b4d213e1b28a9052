// Keeps each family's tree as the keeper wrote it down, which is what relatedness goes by.
import ./family { Family }
import ./kinship { Kinship, Relatedness }
import ./records { Bird }

// `positions` says where each of the tree's birds is in it, by that bird's row in the records.
pub data Lineage { tree: Family, positions: Map<Size, Size> }

// For each row of the records, its family's lineage, or none if that family has a parent of the
// wrong sex or a bird that's its own ancestor.
pub fn of_each(flock: [Bird]) -> List<Frozen<Lineage>?> {
  var lineages = List<Frozen<Lineage>?>()
  lineages.grow_to(flock.size, none)
  for rows in family.split(flock) {
    tree = Family.of(flock, rows) catch _ { continue }
    found = Frozen.of(Lineage.of(tree))
    for row in rows { lineages[row] = found }
  }

  lineages
}

fn Lineage.of(take tree: Family) -> Lineage {
  var positions = Map<Size, Size>()
  for position, row in tree.rows { positions[row] = position }
  Lineage { tree, positions }
}

// Of the birds in two rows of the records. One that's outside this lineage is related to none in
// it.
pub spec fn Lineage.related(self, a: Size, b: Size) -> Int {
  (some(first), some(second)) = (@positions.get(a), @positions.get(b)) else return 0
  kinship.related(@tree.birds, first, second)
}

// The same, for the program. `relatives` is for this lineage's tree.
pub fn Lineage.between(self, a: Size, b: Size, relatives: Kinship) -> Relatedness {
  proved require relatives.describes(@tree.birds)
  claim result == @related(a, b)

  relatives.between(@positions.get(a), @positions.get(b))
}
