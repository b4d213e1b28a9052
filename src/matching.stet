// Chooses the best pairs for the cages. The search only proposes them, and the market's prices are
// then checked, which shows that no other pairs are worth more.
part proofs/matching

import ./market { Market, Offer }
import ./ties
import ./worth { Total, Worth, nothing }

// Returns the positions of the chosen offers. A tie goes to the earlier offers.
pub fn best(offers: [Offer], cages: Int) -> List<Size> {
  claim every at in result { at < offers.size }
  claim fits(result.map(at => offers[at]), cages)
  claim every rival: [Offer] {
    if fits(rival, cages) and every offer in rival { offers.has(offer) } {
      total(rival).is_at_most(total(result.map(at => offers[at])))
    }
  }

  market = Market.of(offers, cages)
  chosen = ties.settle(market, offers, cages)
  if not is_shown_best(chosen.map(at => offers[at]), offers, cages, market) {
    panic("the prices show that no plan is better")
  }

  chosen
}

// There's a cage for each pair, and no bird is used twice.
pub spec fn fits(pairs: [Offer], cages: Int) -> Bool {
  pairs.size <= cages and every i, pair in pairs {
    pair.cock != pair.hen and every j in 0..i {
      pair.cock != pairs[j].cock
        and pair.cock != pairs[j].hen
        and pair.hen != pairs[j].cock
        and pair.hen != pairs[j].hen
    }
  }
}

pub spec fn total(pairs: [Offer]) -> Total {
  Total {
    first: pairs.sum(pair => pair.worth.first),
    second: pairs.sum(pair => pair.worth.second),
    third: pairs.sum(pair => pair.worth.third),
  }
}

// If no offer is worth more than it costs, then no plan is worth more than all the birds and cages
// cost together. So one that's worth just that much is the best.
fn is_shown_best(chosen: [Offer], offers: [Offer], cages: Int, market: Market) -> Bool {
  claim if result { fits(chosen, cages) }
  claim every rival: [Offer] {
    if result and fits(rival, cages) and every offer in rival { offers.has(offer) } {
      total(rival).is_at_most(total(chosen))
    }
  }

  (prices, rent) = (market.prices, market.rent)
  if chosen.size > cages or not has_no_bird_twice(chosen) { return false }
  if rent < nothing or prices.any(price => price < nothing) { return false }
  if offers.any(offer => market.shortfall(offer) < nothing) { return false }
  prove every rival: [Offer] {
    if fits(rival, cages) and every offer in rival { offers.has(offer) } {
      total(rival).is_at_most(cost(prices, rent, cages))
    }
  } by {
    is_within_cost(rival, prices, rent, cages)
  }

  chosen.sum(pair => pair.worth.first) == prices.sum(price => price.first) + cages * rent.first
    and chosen.sum(pair => pair.worth.second)
      == prices.sum(price => price.second) + cages * rent.second
    and chosen.sum(pair => pair.worth.third)
      == prices.sum(price => price.third) + cages * rent.third
}

fn has_no_bird_twice(pairs: [Offer]) -> Bool {
  claim result == fits(pairs, pairs.size)

  var birds = Set<Size>()
  for done, pair in pairs {
    invariant every bird: Size {
      birds.has(bird)
        == any earlier in pairs[..done] { earlier.cock == bird or earlier.hen == bird }
    }

    if not birds.add(pair.cock) or not birds.add(pair.hen) { return false }
  }

  true
}
