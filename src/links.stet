// Chooses the order in which to sum over the birds. Two birds are linked if one table has both.
// Summing over a bird links all of its neighbors, and the work doubles or triples with each bird in
// a table, so the next bird is the one that adds the fewest links (the min-fill heuristic).

pub type Links {
  neighbors: List<Set<Size>>,
  unlinked_pairs: List<Int>,  // For each bird, how many pairs of its neighbors aren't linked.
  remaining: List<Size>,
}

pub fn Links.new(bird_count: Size) -> Links {
  Links {
    neighbors: List.filled(bird_count, Set<Size>()),
    unlinked_pairs: List.filled(bird_count, 0),
    remaining: List.filled_by(bird_count, bird => Size(bird)),
  }
}

pub fn Links.link_all(edit self, birds: [Size]) {
  for i, bird in birds {
    for other in birds[..i] { @link(bird, other) }
  }
}

fn Links.link(edit self, a: Size, b: Size) {
  if @neighbors[a].has(b) { return }
  common = @neighbors[a].intersection(@neighbors[b])
  for bird in common { @unlinked_pairs[bird] -= 1 }
  @unlinked_pairs[a] += @neighbors[a].size - common.size
  @unlinked_pairs[b] += @neighbors[b].size - common.size
  _ = @neighbors[a].add(b)
  _ = @neighbors[b].add(a)
}

// Returns the next bird to sum over, or none once every bird has had its turn. The links that
// a bird would add are multiplied by its handicap, so other handicaps give another good order.
pub fn Links.remove_cheapest(edit self, handicaps: [Int]) -> Size? {
  cheapest = try @remaining.find_min_by(bird => {
    (@unlinked_pairs[bird] * handicaps[bird], @neighbors[bird].size)
  })

  removed = @remaining.remove(cheapest)
  around = @neighbors[removed].keys()
  @link_all(around)
  for neighbor in around {
    @unlinked_pairs[neighbor] -= @neighbors[neighbor].size - around.size
    _ = @neighbors[neighbor].swap_remove(removed)
  }

  removed
}
