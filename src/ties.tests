import ./model
import ./samples { random_offers }
import ./worth { Worth }

fn settled(offers: [Offer], cages: Int) -> List<Size> {
  settle(Market.of(offers, cages), offers, cages)
}

fn offer_of(cock: Size, hen: Size, first: Int) -> Offer {
  Offer { cock, hen, worth: Worth { first } }
}

test "a tie goes to the earliest offer, whether its plan has more pairs or fewer" {
  (double, his, hers) = (offer_of(0, 1, 2), offer_of(0, 3, 1), offer_of(2, 1, 1))
  expect settled([double, his, hers], 2) == [0]
  expect settled([his, double, hers], 2) == [0, 2]
}

test "a pair that's worth nothing gets a spare cage, and one that's worth less doesn't" {
  offers = [offer_of(0, 1, -1), offer_of(2, 3, 0), offer_of(4, 5, 1)]
  expect settled(offers, 1) == [2]
  expect settled(offers, 3) == [1, 2]
}

test "the plan is the best of all plans, ties included" (seed: u64) {
  for round in 0..20 {
    offers = random_offers(seed +% u64(round))
    pairs = offers.map(offer => (offer.cock, offer.hen))
    worths = offers.map(offer => (offer.worth.first, offer.worth.second, offer.worth.third))
    for cages in 0..=6 {
      expect settled(offers, cages) == model.best_plan(model.every_plan(pairs, cages), worths)
    }
  }
}
