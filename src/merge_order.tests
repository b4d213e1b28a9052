// Each bird's table has that bird and the two before it, as in a long line of close inbreeding.
fn line(length: Size) -> List<Scope> {
  List.filled_by(length, bird => [bird, bird - 1, bird - 2].filter_map(at => Size.of(at)))
}

test "a long line needs only small tables, and each is merged once" {
  order = MergeOrder.new(line(200), List.filled(200, 3), 10_000)
  expect order.scopes.all(scope => scope.size <= 3)
  expect order.scopes.last() is some([])
  used = order.merges.flat_map(merge => [merge.left, merge.right])
  expect used.sorted() == List.filled_by(order.scopes.size - 1, table => Size(table))
}

test "tables that share no bird are merged too" {
  expect MergeOrder.new([[0], [], [2]], [2, 1, 2], 10).merges.size == 2
}

test "an order that needs too many cases is refused" {
  expect MergeOrder.new(line(200), List.filled(200, 3), 100) fails TooTangled {}
}

// Each bird's parents are any two before it, so the order makes a great difference.
fn tangle(seed: u64, size: Size) -> List<Scope> {
  var rng = random.new(seed)
  List.filled_by(size, bird => {
    if bird < 2 { return [Size(bird)] }
    Set.of([Size(bird), Size(rng.below(bird)), Size(rng.below(bird))]).keys()
  })
}

test "the chosen order merges each table once, and is no more work than the first" (seed: u64) {
  (scopes, counts) = (tangle(seed, 40), List.filled(40, Size(3)))
  order = MergeOrder.new(scopes, counts, 1_000_000_000)
  used = order.merges.flat_map(merge => [merge.left, merge.right])
  expect used.sorted() == List.filled_by(order.scopes.size - 1, table => Size(table))
  expect order.steps == order.merges.sum(merge => {
    Int(3).pow(Set.of(order.scopes[merge.left] + order.scopes[merge.right]).size)
  })

  if attempt(scopes, counts, 1_000_000_000, List.filled(40, 1)) is some(first) {
    expect order.steps <= first.steps
  }
}
