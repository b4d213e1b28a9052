// Finds the pairs of the greatest total worth, by the Hungarian method, which puts a price on each
// bird and a rent on each cage. The graph library's version has only 32 bits for a pair's worth.
import ./worth { Worth, nothing }

// A pair that could have a cage. No bird is the cock of one offer and the hen of another.
pub data Offer { cock: Size, hen: Size, worth: Worth }

// No offer is worth more than its birds' prices and the rent, and a mated pair is worth just that.
// Nothing costs less than nothing, which is the price of a bird with no mate, and is the rent if a
// cage is empty. So no other pairs could be worth more.
pub data Market { mates: List<Size?>, prices: List<Worth>, rent: Worth }

pub fn Market.of(offers: [Offer], cages: Int) -> Market {
  bird_count = offers.map(offer => max(offer.cock, offer.hen) + 1).max() else 0
  var market = Market {
    mates: List.filled(bird_count, none),
    prices: List.filled(bird_count, nothing),
    rent: max(offers.map(offer => offer.worth).max() else nothing, nothing),
  }

  by_cock = offers.group_by(offer => offer.cock)
  hens = Set.of(offers.map(offer => offer.hen)).keys()
  for _ in 0..cages {
    search = market.search(by_cock, hens)
    market.lower_rent(search, by_cock.keys(), hens)
    hen = search.unmated_hen else break
    market.shift_mates(hen, search.suitors)
  }

  market
}

// How far the offer's worth falls short of its birds' prices and the rent.
pub fn Market.shortfall(self, offer: Offer) -> Worth {
  @prices[offer.cock].plus(@prices[offer.hen]).plus(@rent).minus(offer.worth)
}

pub fn Market.is_taken(self, offer: Offer) -> Bool { @mates[offer.cock] == offer.hen }

// A chain starts at an unmated cock, who takes a hen. Her mate then takes another, and so on. Its
// length is the total shortfall of the offers that it takes up.
data Search {
  distances: List<Worth>,  // the shortest chain that was found to each bird, or else the rent
  suitors: List<Size?>,    // the cock that takes each hen in that chain
  unmated_hen: Size? = none,
}

// Finds the shortest chain to an unmated hen, by Dijkstra's method. One that's as long as the rent
// would add nothing to the total, so it isn't followed.
fn Market.search(self, by_cock: Map<Size, List<Offer>>, hens: [Size]) -> Search {
  var search = Search {
    distances: List.filled(@mates.size, @rent),
    suitors: List.filled(@mates.size, none),
  }

  for cock, offers in by_cock {
    if @mates[cock] is none { search.extend(cock, nothing, offers, self) }
  }

  var waiting = copy hens
  while waiting.find_min_by(hen => search.distances[hen]) is some(nearest) {
    hen = waiting.swap_remove(nearest)
    distance = search.distances[hen]
    if distance == @rent { break }
    mate = @mates[hen] else return Search { ..search, unmated_hen: hen }
    search.extend(mate, distance, by_cock.get(mate) else panic("he was mated by an offer"), self)
  }

  search
}

fn Search.extend(edit self, cock: Size, distance: Worth, offers: [Offer], market: Market) {
  @distances[cock] = distance
  for offer in offers {
    further = distance.plus(market.shortfall(offer))
    if further < @distances[offer.hen] {
      @distances[offer.hen] = further
      @suitors[offer.hen] = cock
    }
  }
}

// Moves worth from the rent to the mated birds, until the chain that was found has no shortfall, or
// else until the rent is nothing.
fn Market.lower_rent(edit self, search: Search, cocks: [Size], hens: [Size]) {
  cut = if search.unmated_hen is some(hen) { search.distances[hen] } else { @rent }
  @rent = @rent.minus(cut)
  for cock in cocks {
    @prices[cock] = @prices[cock].plus(min(search.distances[cock], cut))
  }

  for hen in hens {
    @prices[hen] = @prices[hen].plus(cut.minus(min(search.distances[hen], cut)))
  }
}

// Gives each hen in the chain to her suitor, which makes one more pair.
fn Market.shift_mates(edit self, last_hen: Size, suitors: [Size?]) {
  var next = some(last_hen)
  while next is some(hen) {
    cock = suitors[hen] else panic("each hen in a chain has a suitor")
    @mates[hen] = cock
    next = replace(edit @mates[cock], hen)
  }
}
