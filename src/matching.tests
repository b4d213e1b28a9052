import ./samples { plain_offer, random_offers }

test "the check accepts the best plan, and no lesser or impossible one" {
  (top, his, hers) = (plain_offer(0, 1, 10), plain_offer(0, 3, 6), plain_offer(2, 1, 4))
  offers = [top, his, hers]
  market = Market.of(offers, 1)
  expect is_shown_best([top], offers, 1, market)
  expect not is_shown_best([his], offers, 1, market)
  expect not is_shown_best([his, hers], offers, 1, market)
  expect not is_shown_best([his], offers, 1, Market { ..market, rent: his.worth })
  expect not is_shown_best([top, top], [top], 2, Market { ..market, rent: top.worth })
}

test "the search always passes the check" (seed: u64) {
  offers = random_offers(seed)
  for cages in [0, 1, 2, 3, 4, 5, Int.max_value()] {
    expect best(offers, cages) == ties.settle(Market.of(offers, cages), offers, cages)
  }
}
