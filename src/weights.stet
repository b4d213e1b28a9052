// Tables of weights, with a cell for each way to give some birds their genotypes.
import big { Nat }
import ./estimate { Estimate }
import ./merge_order { Scope }

// Each bird's own chance is exact. Pairings need many more sums, and use estimates.
pub trait Weight: Copy + Owned {
  whole(n: u64) -> Self
  is_positive(self) -> Bool
  plus(self, other: Self) -> Self
  times(self, other: Self) -> Self
}

pub Nat is Weight {
  fn whole(n: u64) -> Nat { Nat.from_u64(n) }
  fn is_positive(self) -> Bool { not @is_zero() }
  fn plus(self, other: Nat) -> Nat { @add(other) }
  fn times(self, other: Nat) -> Nat { @mul(other) }
}

pub Estimate is Weight {
  fn whole(n: u64) -> Estimate { Estimate.from_u64(n) }
  fn is_positive(self) -> Bool { not @is_zero() }
  fn plus(self, other: Estimate) -> Estimate { @add(other) }
  fn times(self, other: Estimate) -> Estimate { @mul(other) }
}

// The last bird of `scope` varies fastest in `cells`.
pub data Table<W> { scope: Scope, cells: List<W> }

pub fn one<W: Weight>() -> Table<W> { Table { scope: [], cells: [W.whole(1)] } }

// Multiplies two tables, and sums over every bird that isn't in `scope`. `counts` says how many
// genotypes each bird may have.
pub fn merge<W: Weight>(
  left: Table<W>,
  right: Table<W>,
  scope: [Size],
  counts: [Size],
) -> Table<W> {
  birds = merge_order.union(scope, merge_order.union(left.scope, right.scope)).sorted()
  dials = birds.map(bird => Dial {
    count: counts[bird],
    left_stride: stride(bird, left.scope, counts),
    right_stride: stride(bird, right.scope, counts),
    merged_stride: stride(bird, scope, counts),
  })

  // Nearly all of the program's time goes here. Each half of the dials has few enough settings to
  // list, so that a step only has to add two positions.
  var cells = List.filled(cell_count(scope, counts), W.whole(0))
  offsets = positions(dials[dials.size / 2..])
  for start in positions(dials[..dials.size / 2]) {
    for offset in offsets {
      at = start.plus(offset)
      cells[at.merged] = cells[at.merged].plus(left.cells[at.left].times(right.cells[at.right]))
    }
  }

  Table { scope, cells }
}

// One wheel of an odometer that counts through the birds' genotypes.
data Dial { count: Size, left_stride: Int, right_stride: Int, merged_stride: Int }

// The cell of each table that the dials select.
data Position { left: Int = 0, right: Int = 0, merged: Int = 0 }

fn Position.plus(self, other: Position) -> Position {
  Position { left: @left + other.left, right: @right + other.right, merged: @merged + other.merged }
}

// A position for each setting of the dials. The last dial turns fastest.
fn positions(dials: [Dial]) -> List<Position> {
  var all: List<Position> = [Position {}]
  for dial in reverse dials {
    turn = Position { left: dial.left_stride, right: dial.right_stride, merged: dial.merged_stride }
    for earlier in 0..all.size * (dial.count - 1) { all.push(all[earlier].plus(turn)) }
  }

  all
}

// How far apart two cells are if they differ only by one step in this bird's genotype.
fn stride(bird: Size, scope: [Size], counts: [Size]) -> Int {
  if scope.find(bird) is some(at) { cell_count(scope[at + 1..], counts) } else { 0 }
}

fn cell_count(scope: [Size], counts: [Size]) -> Int {
  var cells = 1
  for bird in scope { cells *= counts[bird] }
  cells
}
