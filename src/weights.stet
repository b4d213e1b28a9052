// Tables of exact weights, with a cell for each way to give some birds their genotypes.
import big { Nat }
import ./plan { Scope }

// The last bird of `scope` varies fastest in `cells`.
pub data Table { scope: Scope, cells: List<Nat> }

pub fn Table.one() -> Table { Table { scope: [], cells: [Nat.from_u64(1)] } }

// Multiplies two tables, and sums over every bird that isn't in `scope`. `counts` says how many
// genotypes each bird may have.
pub fn merge(left: Table, right: Table, scope: [Size], counts: [Size]) -> Table {
  var dials = plan.union(scope, plan.union(left.scope, right.scope)).map(bird => Dial {
    count: counts[bird],
    left_stride: stride(bird, left.scope, counts),
    right_stride: stride(bird, right.scope, counts),
    merged_stride: stride(bird, scope, counts),
  })

  var cells = List.filled(cell_count(scope, counts), Nat.zero()), at = Position {}
  loop {
    if not left.cells[at.left].is_zero() and not right.cells[at.right].is_zero() {
      cells[at.merged] = cells[at.merged].add(left.cells[at.left].mul(right.cells[at.right]))
    }

    if not at.advance(edit dials) { return Table { scope, cells } }
  }
}

// One wheel of an odometer that counts through the birds' genotypes.
data Dial { count: Size, left_stride: Int, right_stride: Int, merged_stride: Int, turns: Int = 0 }

// The cell of each table that the dials select.
data Position { left: Int = 0, right: Int = 0, merged: Int = 0 }

// Returns false once every setting of the dials has been visited.
fn Position.advance(edit self, edit dials: [Dial]) -> Bool {
  for i in reverse 0..dials.size {
    edit dial = dials[i]
    step = if dial.turns + 1 < dial.count { 1 } else { -dial.turns }
    dial.turns += step
    @left += step * dial.left_stride
    @right += step * dial.right_stride
    @merged += step * dial.merged_stride
    if step == 1 { return true }
  }

  false
}

// How far apart two cells are if they differ only by one step in this bird's genotype.
fn stride(bird: Size, scope: [Size], counts: [Size]) -> Int {
  if scope.find(bird) is some(at) { cell_count(scope[at + 1..], counts) } else { 0 }
}

fn cell_count(scope: [Size], counts: [Size]) -> Int {
  var cells = 1
  for bird in scope { cells *= counts[bird] }
  cells
}
