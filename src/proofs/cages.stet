part of cages

spec fn offers_of(chosen: [Pairing], families: [Solved], rank_by: RankBy) -> [Offer] {
  chosen.map(pairing => offer_of(pairing, families, rank_by))
}

// Pairings fit in the cages just if their offers do, and have the same total.
proof fn offers_are_alike(chosen: [Pairing], families: [Solved], rank_by: RankBy, cages: Int) {
  claim matching.total(offers_of(chosen, families, rank_by)) == total(chosen, rank_by)
  claim matching.fits(offers_of(chosen, families, rank_by), cages)
    == (chosen.size <= cages and has_no_bird_twice(chosen, families))

  if chosen.size > 0 {
    offers_are_alike(chosen[..chosen.size - 1], families, rank_by, cages)
  }
}

proof fn order_keeps_total(a: [Cage], b: [Cage], rank_by: RankBy) {
  require is_permutation(a, b)
  claim total(not_kept(a), rank_by) == total(not_kept(b), rank_by)
}
