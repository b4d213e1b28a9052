// The terms that the plan's claims use. The program itself runs none of this.
part of cages

spec fn row_of(member: Member, families: [Solved]) -> Size {
  solved = families.get(member.family) else return 0
  solved.family.rows.get(member.bird) else 0
}

spec fn pair_in(pairing: Pairing, families: [Solved]) -> Pair {
  (male, female) = (row_of(pairing.male, families), row_of(pairing.female, families))
  Pair { first: min(male, female), second: max(male, female) }
}

// No row of the records is in two of the pairings, or is both birds of one.
spec fn has_no_bird_twice(chosen: [Pairing], families: [Solved]) -> Bool {
  every i in 0..chosen.size {
    pair = pair_in(chosen[i], families)
    pair.first != pair.second
      and every j in 0..i { share_no_bird(pair, pair_in(chosen[j], families)) }
  }
}

spec fn share_no_bird(a: Pair, b: Pair) -> Bool {
  a.first != b.first and a.first != b.second and a.second != b.first and a.second != b.second
}

spec fn is_right(cage: Cage, families: [Solved], next_clutch: Clutch, limit: Share) -> Bool {
  pairings.is_right(cage.pairing, families, next_clutch, limit)
    and (cage.is_kept or cage.pairing.forecast is not none)
}

spec fn not_kept(filled: [Cage]) -> [Pairing] {
  filled.filter(cage => not cage.is_kept).map(cage => cage.pairing)
}

// These pairings and the kept pairs make a plan. Each is permitted, and would reveal something.
spec fn fits_around_kept(
  others: [Pairing],
  families: [Solved],
  next_clutch: Clutch,
  limit: Share,
  season: Season,
) -> Bool {
  season.kept.size + others.size <= season.cages
    and has_no_bird_twice(others, families)
    and every pairing in others { is_open(pairing, families, next_clutch, limit, season) }
}

spec fn is_open(
  pairing: Pairing,
  families: [Solved],
  next_clutch: Clutch,
  limit: Share,
  season: Season,
) -> Bool {
  pairings.is_revealing(pairing, families, next_clutch, limit)
    and not season.apart.has(pair_in(pairing, families))
    and every kept in season.kept { share_no_bird(kept, pair_in(pairing, families)) }
}

// Plans go by the chosen measure, then by the other, and then by the smaller relatedness.
spec fn total(chosen: [Pairing], rank_by: RankBy) -> Total {
  reveals = chosen.sum(pairing => pairings.reveals_score(pairing))
  settles = chosen.sum(pairing => pairings.settles_score(pairing))
  third = -chosen.sum(pairing => pairing.relatedness)
  match rank_by {
    :reveals => Total { first: reveals, second: settles, third }
    :settles => Total { first: settles, second: reveals, third }
  }
}

spec fn offer_of(pairing: Pairing, families: [Solved], rank_by: RankBy) -> Offer {
  reveals = pairings.reveals_score(pairing)
  settles = pairings.settles_score(pairing)
  (first, second) = if rank_by is :reveals { (reveals, settles) } else { (settles, reveals) }
  Offer {
    cock: row_of(pairing.male, families),
    hen: row_of(pairing.female, families),
    worth: Worth { first, second, third: -pairing.relatedness },
  }
}
