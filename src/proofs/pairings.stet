part of pairings

// A pairing that a full list beats is still beaten once others are sorted into that list.
proof fn stays_beaten(
  best: [Pairing],
  others: [Pairing],
  merged: [Pairing],
  beaten: Pairing,
  families: [Solved],
  rank_by: RankBy,
) {
  require is_permutation(merged, best + others), is_in_order(merged, families, rank_by)
  require every kept in best { is_as_good(kept, beaten, families, rank_by) }
  claim every at in 0..best.size { is_as_good(merged[at], beaten, families, rank_by) }

  prove every at in 0..best.size { is_as_good(merged[at], beaten, families, rank_by) } by {
    if not is_as_good(merged[at], beaten, families, rank_by) {
      prove every later in merged[at..] { not is_as_good(later, beaten, families, rank_by) }
      count_join(merged[..at], merged[at..], kept => is_as_good(kept, beaten, families, rank_by))
    }
  }
}
