// Orders a sum over all of a family's genotypes, so that they needn't be listed.
//
// There's a table of weights for each bird. They're merged two at a time until one is left, and
// each merge sums over the birds that no other table has. The order only affects the work.
import parallel
import random
import ./links { Links }

// The birds whose genotypes index a table.
pub type Scope = List<Size>

pub data Merge { left: Size, right: Size, merged: Size }

// Tables are numbered by their place in `scopes`. The given ones come first, and the last is final.
// `steps` is how many products the merges have to work out.
pub data MergeOrder { scopes: List<Scope> = [], merges: List<Merge> = [], steps: Int = 0 }

// The merged tables would have more cases than were allowed, in each order that was tried.
pub data TooTangled {}

// In an interbred family, the first order often takes several times the work of the best of these.
const other_orders = 64

// An order that needs no more than this isn't worth the time that it takes to look for a better
// one.
const few_steps_per_bird = 300

// `counts` says how many genotypes each bird may have. A case is one way to give a table's birds
// their genotypes, and `max_cases` limits those of all the merged tables together.
pub fn MergeOrder.new(scopes: [Scope], counts: [Size], max_cases: Int) -> MergeOrder {
  first = attempt(scopes, counts, max_cases, List.filled(counts.size, 1))
  if first is some(order) and order.steps <= few_steps_per_bird * counts.size { return order }

  others = parallel.filled_by(other_orders, seed => {
    var rng = random.new(u64(seed))
    attempt(scopes, counts, max_cases, counts.map(_ => rng.between(100, 200)))
  })

  orders = ([first] + others).filter_map(order => order)
  orders.min_by(order => order.steps) else fail TooTangled {}
}

// Returns none if the order that these handicaps lead to needs too many cases.
fn attempt(scopes: [Scope], counts: [Size], max_cases: Int, handicaps: [Int]) -> MergeOrder? {
  var merger = Merger { counts, cases_left: max_cases, holders: List.filled(counts.size, []) }
  var links = Links.new(counts.size)
  for scope in scopes {
    _ = merger.add(scope)
    links.link_all(scope)
  }

  while links.remove_cheapest(handicaps) is some(bird) {
    merger.merge_all(copy merger.holders[bird]) catch TooTangled {} { return none }
  }

  // Parts of a family are independent if only birds of known genotype connect them.
  merger.merge_all(merger.unmerged.keys()) catch TooTangled {} { return none }
  merger.order
}

type Merger {
  counts: [Size],
  cases_left: Int,
  holders: List<List<Size>>,  // For each bird, the unmerged tables that have it.
  unmerged: Set<Size> = Set(),
  order: MergeOrder = MergeOrder {},
}

fn Merger.add(edit self, scope: Scope) -> Size {
  added = @order.scopes.size
  @order.scopes.push(scope)
  _ = @unmerged.add(added)
  for bird in scope { @holders[bird].push(added) }
  added
}

// The smallest go first, so that a large table is gone through as few times as possible.
fn Merger.merge_all(edit self, tables: [Size]) {
  var waiting = Heap.of(tables.map(table => (@cases(@order.scopes[table]), table)), (a, b) => a < b)
  while waiting.pop((a, b) => a < b) is some((_, left))
      and waiting.pop((a, b) => a < b) is some((_, right)) {
    merged = @merge(left, right)
    waiting.push((@cases(@order.scopes[merged]), merged), (a, b) => a < b)
  }
}

fn Merger.merge(edit self, left: Size, right: Size) -> Size {
  for table in [left, right] { _ = @unmerged.swap_remove(table) }
  var scope = union(@order.scopes[left], @order.scopes[right])
  @order.steps = @order.steps.checked_add(@cases(scope)) else fail TooTangled {}
  for bird in scope {
    @holders[bird].retain(table => table != left and table != right)
  }

  scope.retain(bird => not @holders[bird].is_empty())
  scope.sort()  // `weights.merge` is fastest if large tables have their birds in order.

  cases = @cases(scope)
  if cases > @cases_left { fail TooTangled {} }
  @cases_left -= cases
  merged = @add(scope)
  @order.merges.push(Merge { left, right, merged })
  merged
}

fn Merger.cases(self, scope: [Size]) -> Int {
  var cases = 1
  for bird in scope {
    cases = cases.checked_mul(@counts[bird]) else fail TooTangled {}
  }

  cases
}

pub fn union(first: [Size], second: [Size]) -> Scope {
  first + second.filter(bird => not first.has(bird))
}
