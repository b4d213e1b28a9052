import ./model
import ./samples { random_offers }

fn taken(offers: [Offer], cages: Int) -> List<Offer> {
  market = Market.of(offers, cages)
  offers.filter(offer => market.is_taken(offer))
}

fn offer_of(cock: Size, hen: Size, first: Int) -> Offer {
  Offer { cock, hen, worth: Worth { first } }
}

test "the best pair is split up only if two others are worth more" {
  (best, his, hers) = (offer_of(0, 1, 10), offer_of(0, 3, 6), offer_of(2, 1, 5))
  expect taken([best, his, hers], 1) == [best]
  expect taken([best, his, hers], each(2, Int.max_value())) == [his, hers]
  expect taken([best, his, offer_of(2, 1, 3)], 2) == [best]
  expect taken([best], 0).is_empty() and taken([], 3).is_empty()
}

fn total(offers: [Offer]) -> (Int, Int, i128) {
  (
    offers.sum(offer => offer.worth.first),
    offers.sum(offer => offer.worth.second),
    offers.sum(offer => offer.worth.third),
  )
}

test "the total is the greatest that any plan has" (seed: u64) {
  offers = random_offers(seed)
  for cages in 0..=6 {
    plans = model.every_plan(offers.map(offer => (offer.cock, offer.hen)), cages)
      .map(plan => plan.map(at => offers[at]))

    found = taken(offers, cages)
    expect plans.has(found)
    expect plans.map(plan => total(plan)).max() == total(found)
  }
}
