// The terms that the ranking's claims use. The program itself runs none of this.
part of pairings

pub spec fn is_permitted(male: Member, female: Member, families: [Solved], limit: Share) -> Bool {
  is_breeder(male, :male, families)
    and is_breeder(female, :female, families)
    and relatedness_of(male, female, families) * limit.denominator
      <= limit.numerator * kinship.whole
}

spec fn are_breeders(members: [Member], sex: Sex, families: [Solved]) -> Bool {
  members.all_distinct(member => member)
    and every member in members { is_breeder(member, sex, families) }
}

spec fn none_is_permitted(
  males: [Member],
  females: [Member],
  families: [Solved],
  limit: Share,
) -> Bool {
  every male in males {
    every female in females { not is_permitted(male, female, families, limit) }
  }
}

spec fn is_among(pairing: Pairing, males: [Member], females: [Member]) -> Bool {
  males.has(pairing.male) and females.has(pairing.female)
}

// A forecast's measure, to nine decimal places. What's halfway but for noise is rounded up.
spec fn score(measure: F64) -> Int { (measure * 1e9 + 1e-4).round().to_int() else 0 }

// A pairing that would reveal nothing counts as 0 on both measures.
pub spec fn reveals_score(pairing: Pairing) -> Int { score(pairing.forecast?.bits else 0.0) }
pub spec fn settles_score(pairing: Pairing) -> Int { score(pairing.forecast?.settles else 0.0) }

spec fn line_of(member: Member, families: [Solved]) -> Int {
  solved = families.get(member.family) else return 0
  bird = solved.family.birds.get(member.bird) else return 0
  bird.line
}

// Whether `a` may be listed above `b`.
spec fn is_as_good(a: Pairing, b: Pairing, families: [Solved], rank_by: RankBy) -> Bool {
  more_revealed = reveals_score(a) - reveals_score(b)
  more_settled = settles_score(a) - settles_score(b)
  if rank_by is :settles and more_settled != 0 { return more_settled > 0 }
  if more_revealed != 0 { return more_revealed > 0 }
  if more_settled != 0 { return more_settled > 0 }
  if a.relatedness != b.relatedness { return a.relatedness < b.relatedness }
  males_apart = line_of(b.male, families) - line_of(a.male, families)
  if males_apart != 0 { return males_apart > 0 }
  line_of(a.female, families) <= line_of(b.female, families)
}

spec fn is_in_order(best: [Pairing], families: [Solved], rank_by: RankBy) -> Bool {
  every lower in 0..best.size {
    every higher in 0..lower { is_as_good(best[higher], best[lower], families, rank_by) }
  }
}

// What a pair's clutch would reveal, worked out afresh, or none if it would reveal nothing.
fn forecast_for(
  families: [Solved],
  next_clutch: Clutch,
  male: Member,
  female: Member,
) -> Forecast? {
  fathers = families[male.family].odds
  next_clutch.forecast(
    if male.family == female.family {
      fathers.jointly(male.bird).couples(female.bird)
    } else {
      odds.independent_couples(fathers, male.bird, families[female.family].odds, female.bird)
    }
  )
}

pub spec fn relatedness_of(male: Member, female: Member, families: [Solved]) -> Int {
  (some(his), some(hers)) = (families.get(male.family), families.get(female.family)) else return 0
  (some(a), some(b)) =
    (his.family.rows.get(male.bird), hers.family.rows.get(female.bird)) else return 0
  his.lineage.related(a, b)
}

// The pairing is permitted, and has that pair's own figures.
pub spec fn is_right(
  pairing: Pairing,
  families: [Solved],
  next_clutch: Clutch,
  limit: Share,
) -> Bool {
  is_permitted(pairing.male, pairing.female, families, limit)
    and pairing.relatedness == relatedness_of(pairing.male, pairing.female, families)
    and identical(
      pairing.forecast,
      forecast_for(families, next_clutch, pairing.male, pairing.female),
    )
}

// The same, and it would reveal something.
pub spec fn is_revealing(
  pairing: Pairing,
  families: [Solved],
  next_clutch: Clutch,
  limit: Share,
) -> Bool {
  is_right(pairing, families, next_clutch, limit) and pairing.forecast is not none
}

spec fn is_same_pair(a: Pairing, b: Pairing) -> Bool { a.male == b.male and a.female == b.female }

spec fn has_no_repeats(best: [Pairing]) -> Bool {
  every lower in 0..best.size {
    every higher in 0..lower { not is_same_pair(best[higher], best[lower]) }
  }
}

spec fn is_listed(pairings: [Pairing], pairing: Pairing) -> Bool {
  any listed in pairings { identical(listed, pairing) }
}

// These are all of the male's revealing pairings with these females, once each.
spec fn are_his_revealing(
  found: [Pairing],
  male: Member,
  females: [Member],
  families: [Solved],
  next_clutch: Clutch,
  limit: Share,
) -> Bool {
  has_no_repeats(found)
    and (every pairing in found {
      is_revealing(pairing, families, next_clutch, limit)
        and pairing.male == male
        and females.has(pairing.female)
    })
    and every pairing: Pairing {
      if pairing.male == male
          and females.has(pairing.female)
          and is_revealing(pairing, families, next_clutch, limit) {
        is_listed(found, pairing)
      }
    }
}

// The pairing is listed, or else the list is full of ones that are as good.
spec fn is_listed_or_beaten(
  best: [Pairing],
  pairing: Pairing,
  families: [Solved],
  rank_by: RankBy,
  top: Top,
) -> Bool {
  (any kept in best { identical(kept, pairing) })
    or (best.size == top and every kept in best { is_as_good(kept, pairing, families, rank_by) })
}

spec fn Shortlist.all(self) -> [Pairing] { @best + @waiting }

spec fn Shortlist.is_valid(self, families: [Solved], rank_by: RankBy, top: Top) -> Bool {
  @best.size <= top and has_no_repeats(@all()) and is_in_order(@best, families, rank_by)
}

spec fn Shortlist.accounts_for(
  self,
  pairing: Pairing,
  families: [Solved],
  rank_by: RankBy,
  top: Top,
) -> Bool {
  is_listed(@waiting, pairing) or is_listed_or_beaten(@best, pairing, families, rank_by, top)
}

// `rank_among`'s claims, for just the pairings that it has been through.
spec fn Shortlist.has_best_of(
  self,
  families: [Solved],
  next_clutch: Clutch,
  wishes: Wishes,
  top: Top,
  is_done: fn(Pairing) -> Bool,
) -> Bool {
  @is_valid(families, wishes.rank_by, top)
    and (every kept in @all() {
      is_revealing(kept, families, next_clutch, wishes.max_related) and is_done(kept)
    })
    and every pairing: Pairing {
      if is_revealing(pairing, families, next_clutch, wishes.max_related) and is_done(pairing) {
        @accounts_for(pairing, families, wishes.rank_by, top)
      }
    }
}
