import ./model
import ./samples { plain_offer, random_offers }

fn taken(offers: [Offer], cages: Int) -> List<Offer> {
  market = Market.of(offers, cages)
  offers.filter(offer => market.is_taken(offer))
}

test "the best pair is split up only if two others are worth more" {
  (best, his, hers) = (plain_offer(0, 1, 10), plain_offer(0, 3, 6), plain_offer(2, 1, 5))
  expect taken([best, his, hers], 1) == [best]
  expect taken([best, his, hers], each(2, Int.max_value())) == [his, hers]
  expect taken([best, his, plain_offer(2, 1, 3)], 2) == [best]
  expect taken([best], 0).is_empty() and taken([], 3).is_empty()
}

fn total(offers: [Offer]) -> (Int, Int, i128) {
  (
    offers.sum(offer => offer.worth.first),
    offers.sum(offer => offer.worth.second),
    offers.sum(offer => offer.worth.third),
  )
}

test "the total is the greatest that any plan has" (seed: u64) {
  offers = random_offers(seed)
  for cages in 0..=6 {
    plans = model.every_plan(offers.map(offer => (offer.cock, offer.hen)), cages)
      .map(plan => plan.map(at => offers[at]))

    found = taken(offers, cages)
    expect plans.has(found)
    expect plans.map(plan => total(plan)).max() == total(found)
  }
}
