// Breaks ties among the plans of the greatest total, in favor of the earlier offers.
//
// Those plans are just the ones that fit the market's prices: no pair has a shortfall, each bird
// with a price has a mate, and the cages are full if there's a rent. So any two differ by swaps
// that keep to the prices, and those swaps are the cycles of a graph.
import graph { Graph }
import ./market { Market, Offer }
import ./worth { nothing }

// Returns the positions of a best plan's offers, in order. Of the offers in which it differs from
// any other best plan, it has the earliest.
pub fn settle(take market: Market, offers: [Offer], cages: Int) -> List<Size> {
  var open = List.filled_by(offers.size, at => Size(at)), chosen = List<Size>()
  open.retain(at => market.shortfall(offers[at]) == nothing)
  loop {
    // Each turn fixes the earliest offer that's in a best plan along with those already chosen.
    swaps = swap_graph(market, open.map(at => offers[at]), cages)
    cycles = swaps.strongly_connected_components().labels
    open.retain(at => {
      market.is_taken(offers[at]) or cycles[offers[at].cock] == cycles[offers[at].hen]
    })

    earliest = open.first() else return chosen
    offer = offers[earliest]
    if not market.is_taken(offer) {
      way_back =
        swaps.shortest_path(offer.hen, node => node == offer.cock) else panic("they're on a cycle")
      swap_along(edit market, way_back + [offer.hen], Set.of(open.map(at => offers[at].cock)))
    }

    chosen.push(earliest)
    open.retain(at => offers[at].cock != offer.cock and offers[at].hen != offer.hen)
  }
}

// An edge from a cock to a hen mates them, and one from a hen to a cock parts them. Two more nodes
// stand for the cocks and the hens that have no mate, and an edge between those changes how many
// cages are used.
fn swap_graph(market: Market, open: [Offer], cages: Int) -> Graph {
  (spare_cocks, spare_hens) = (market.mates.size, market.mates.size + 1)
  var edges = List<(Int, Int)>()
  for offer in open {
    (cock, hen) = (offer.cock, offer.hen)
    if market.is_taken(offer) {
      edges.push((hen, cock))
      if market.prices[cock] == nothing { edges.push((cock, spare_cocks)) }
      if market.prices[hen] == nothing { edges.push((spare_hens, hen)) }
    } else {
      edges.push((cock, hen))
      if market.mates[cock] is none { edges.push((spare_cocks, cock)) }
      if market.mates[hen] is none { edges.push((hen, spare_hens)) }
    }
  }

  if market.rent == nothing {
    cages_used = market.mates.count(mate => mate is not none) / 2
    edges.push((spare_cocks, spare_hens))
    if cages_used < cages { edges.push((spare_hens, spare_cocks)) }
  }

  Graph.from_edges(market.mates.size + 2, edges) else panic("each bird has a node")
}

// The cycle ends where it starts. Every bird on it leaves its mate, if it has one.
fn swap_along(edit market: Market, cycle: [Int], cocks: Set<Size>) {
  bird_count = market.mates.size
  for node in cycle {
    if node < bird_count { market.mates[node] = none }
  }

  for step in 1..cycle.size {
    (from, to) = (cycle[step - 1], cycle[step])
    if cocks.has(from) and to < bird_count {
      market.mates[from] = to
      market.mates[to] = from
    }
  }
}
