fn table_of(scope: [Size], cells: [u64]) -> Table<Nat> {
  Table { scope, cells: cells.map(cell => Nat.from_u64(cell)) }
}

test "merging multiplies matching cells, and sums over the birds that are left out" {
  counts: List<Size> = [2, 3]
  both = table_of([0, 1], [1, 2, 3, 4, 5, 0])
  second = table_of([1], [1, 10, 100])
  expect merge(both, second, [1, 0], counts) == table_of([1, 0], [1, 4, 20, 50, 300, 0])
  expect merge(both, second, [0], counts) == table_of([0], [321, 54])
  expect merge(both, second, [], counts) == table_of([], [375])
  expect merge(second, one<Nat>(), [0], counts) == table_of([0], [111, 111])
}
