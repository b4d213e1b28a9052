// Each bird's table has that bird and the two before it, as in a long line of close inbreeding.
fn line(length: Size) -> List<Scope> {
  List.filled_by(length, bird => [bird, bird - 1, bird - 2].filter_map(at => Size.of(at)))
}

test "a long line needs only small tables, and each is merged once" {
  plan = Plan.new(line(200), List.filled(200, 3), 10_000)
  expect plan.scopes.all(scope => scope.size <= 3)
  expect plan.scopes.last() is some([])
  used = plan.merges.flat_map(merge => [merge.left, merge.right])
  expect used.sorted() == List.filled_by(plan.scopes.size - 1, table => Size(table))
}

test "tables that share no bird are merged too" {
  expect Plan.new([[0], [], [2]], [2, 1, 2], 10).merges.size == 2
}

test "a plan that needs too many cells is refused" {
  expect Plan.new(line(200), List.filled(200, 3), 100) fails TooTangled {}
}

// Each bird's parents are any two before it, so the order makes a great difference.
fn tangle(seed: u64, size: Size) -> List<Scope> {
  var rng = random.new(seed)
  List.filled_by(size, bird => {
    if bird < 2 { return [Size(bird)] }
    Set.of([Size(bird), Size(rng.below(bird)), Size(rng.below(bird))]).keys()
  })
}

test "the chosen plan merges each table once, and is no more work than the first" (seed: u64) {
  (scopes, counts) = (tangle(seed, 40), List.filled(40, Size(3)))
  plan = Plan.new(scopes, counts, 1_000_000_000)
  used = plan.merges.flat_map(merge => [merge.left, merge.right])
  expect used.sorted() == List.filled_by(plan.scopes.size - 1, table => Size(table))
  expect plan.steps == plan.merges.sum(merge => {
    Int(3).pow(Set.of(plan.scopes[merge.left] + plan.scopes[merge.right]).size)
  })

  if attempt(scopes, counts, 1_000_000_000, List.filled(40, 1)) is some(first) {
    expect plan.steps <= first.steps
  }
}
