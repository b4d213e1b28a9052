type Bird = Int where 0 <= it < 8

test "each bird has one turn, and the counts match a recount" (pairs: List<(Bird, Bird)>) {
  var links = Links.new(8), order = List<Size>()
  for (a, b) in pairs {
    if a != b { links.link_all([a, b]) }
  }

  while links.remove_cheapest([1, 2, 1, 3, 1, 2, 1, 3]) is some(removed) {
    order.push(removed)
    for bird in links.remaining {
      around = links.neighbors[bird].keys()
      unlinked = around.sum(a => around.count(b => a < b and not links.neighbors[a].has(b)))
      expect links.unlinked_pairs[bird] == unlinked
    }
  }

  expect order.sorted() == [0, 1, 2, 3, 4, 5, 6, 7]
}
