part of matching

// What all the birds and this many cages cost.
spec fn cost(prices: [Worth], rent: Worth, cages: Int) -> Total {
  Total {
    first: prices.sum(price => price.first) + cages * rent.first,
    second: prices.sum(price => price.second) + cages * rent.second,
    third: prices.sum(price => price.third) + cages * rent.third,
  }
}

spec fn is_covered(offer: Offer, prices: [Worth], rent: Worth) -> Bool {
  (some(cock), some(hen)) = (prices.get(offer.cock), prices.get(offer.hen)) else return false
  total([offer]).is_at_most(cost([cock, hen], rent, 1))
}

// The last pair is paid for by its own birds and cage, and the other pairs by what's left.
proof fn is_within_cost(pairs: [Offer], prices: [Worth], rent: Worth, cages: Int) {
  require fits(pairs, cages), rent >= nothing, every price in prices { price >= nothing }
  require every pair in pairs { is_covered(pair, prices, rent) }
  claim total(pairs).is_at_most(cost(prices, rent, cages))

  last = pairs.last() else {
    cost_is_not_negative(prices, rent, cages)
    return
  }

  left = prices.with_item_at(last.cock, nothing).with_item_at(last.hen, nothing)
  is_within_cost(pairs[..pairs.size - 1], left, rent, cages - 1)
}

proof fn cost_is_not_negative(prices: [Worth], rent: Worth, cages: Int) {
  require cages >= 0, rent >= nothing, every price in prices { price >= nothing }
  claim total([]).is_at_most(cost(prices, rent, cages))

  if prices.size > 0 { cost_is_not_negative(prices[..prices.size - 1], rent, cages) }
}
