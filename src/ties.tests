import ./model
import ./samples { plain_offer, random_offers }

fn settled(offers: [Offer], cages: Int) -> List<Size> {
  settle(Market.of(offers, cages), offers, cages)
}

test "a tie goes to the earliest offer, whether its plan has more pairs or fewer" {
  (double, his, hers) = (plain_offer(0, 1, 2), plain_offer(0, 3, 1), plain_offer(2, 1, 1))
  expect settled([double, his, hers], 2) == [0]
  expect settled([his, double, hers], 2) == [0, 2]
}

test "a pair that's worth nothing gets a spare cage, and one that's worth less doesn't" {
  offers = [plain_offer(0, 1, -1), plain_offer(2, 3, 0), plain_offer(4, 5, 1)]
  expect settled(offers, 1) == [2]
  expect settled(offers, 3) == [1, 2]
}

test "the plan is the best of all plans, ties included" (seed: u64) {
  for round in 0..20 {
    offers = random_offers(seed +% u64(round))
    pairs = offers.map(offer => (offer.cock, offer.hen))
    worths = offers.map(offer => (offer.worth.first, offer.worth.second, offer.worth.third))
    for cages in 0..=6 {
      expect settled(offers, cages) == model.best_plan(model.every_plan(pairs, cages), worths)
    }
  }
}
