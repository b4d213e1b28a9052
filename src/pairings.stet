// Chooses the permitted pairings whose next clutch would tell the keeper most.
part pairing_terms, proofs/pairings

import ./breeding { breeders, is_breeder }
import ./clutch { Clutch, Couple, Forecast }
import ./genetics { Sex }
import ./kinship { Kinship, Relatedness }
import ./odds { JointOdds }
import ./records { Bird }
import ./share { Share }
import ./survey { Member, Solved }
import ./worth { Worth, nothing }

pub type RankBy = reveals | settles
pub type Top = Int where it >= 0
pub data Wishes { max_related: Share, rank_by: RankBy }

// The forecast is none if the pair's clutch would reveal nothing.
pub data Pairing { male: Member, female: Member, relatedness: Relatedness, forecast: Forecast? }

pub fn Pairing.reveals(self) -> F64 { @forecast?.bits else 0.0 }
pub fn Pairing.settles(self) -> F64 { @forecast?.settles else 0.0 }

// `best` leaves out any pairing that would reveal nothing.
pub data Ranking { best: List<Pairing> = [], has_permitted_pair: Bool = false }

pub fn rank(families: [Solved], next_clutch: Clutch, wishes: Wishes, top: Top) -> Ranking {
  // A suggested pairing never joins birds more closely related than the keeper allows.
  claim every pairing in result.best {
    is_permitted(pairing.male, pairing.female, families, wishes.max_related)
  }

  // No pairing is better than one that's listed above it.
  claim is_in_order(result.best, families, wishes.rank_by)

  // It lists as many as were asked for, if there are that many, and leaves out none that's better.
  claim result.best.size <= top and has_no_repeats(result.best)
  claim every pairing in result.best {
    is_revealing(pairing, families, next_clutch, wishes.max_related)
  }

  claim every pairing: Pairing {
    if is_revealing(pairing, families, next_clutch, wishes.max_related) {
      is_listed_or_beaten(result.best, pairing, families, wishes.rank_by, top)
    }
  }

  // The keeper is told that no pair is within the limit only if that's so.
  claim every male: Member {
    every female: Member {
      if is_permitted(male, female, families, wishes.max_related) { result.has_permitted_pair }
    }
  }

  rank_among(
    breeders(families, :male),
    breeders(families, :female),
    families,
    next_clutch,
    wishes,
    top,
  )
}

// The same, for the pairings of just these birds.
pub fn rank_among(
  males: [Member],
  females: [Member],
  families: [Solved],
  next_clutch: Clutch,
  wishes: Wishes,
  top: Top,
) -> Ranking {
  proved require are_breeders(males, :male, families) and are_breeders(females, :female, families)
  claim is_in_order(result.best, families, wishes.rank_by)
  claim result.best.size <= top and has_no_repeats(result.best)
  claim every pairing in result.best {
    is_revealing(pairing, families, next_clutch, wishes.max_related)
      and is_among(pairing, males, females)
  }

  claim every pairing: Pairing {
    if is_revealing(pairing, families, next_clutch, wishes.max_related)
        and is_among(pairing, males, females) {
      is_listed_or_beaten(result.best, pairing, families, wishes.rank_by, top)
    }
  }

  claim result.has_permitted_pair or none_is_permitted(males, females, families, wishes.max_related)

  first = males.first() else return Ranking {}
  var shortlist = Shortlist {}, has_permitted_pair = false, relatives = kinship_for(first, families)
  for m, male in males {
    invariant shortlist.has_best_of(families, next_clutch, wishes, top, done => {
      is_among(done, males[..m], females)
    })

    invariant has_permitted_pair
      or none_is_permitted(males[..m], females, families, wishes.max_related)

    if m > 0 and not share_lineage(males[m - 1], male, families) {
      relatives = kinship_for(male, families)
    }

    prospects = Prospects.of(male, females, families, relatives, next_clutch, wishes.max_related)
    if prospects.has_permitted_pair { has_permitted_pair = true }
    for p, pairing in prospects.revealing {
      invariant shortlist.has_best_of(families, next_clutch, wishes, top, done => {
        is_among(done, males[..m], females) or is_listed(prospects.revealing[..p], done)
      })

      shortlist.offer(pairing, families, wishes.rank_by, top)
    }
  }

  shortlist.merge(families, wishes.rank_by, top)
  Ranking { best: shortlist.best, has_permitted_pair }
}

fn kinship_for(bird: Member, families: [Solved]) -> Kinship {
  Kinship.of(families[bird.family].lineage.tree)
}

fn share_lineage(a: Member, b: Member, families: [Solved]) -> Bool {
  a.family == b.family or families[a.family].lineage.tree == families[b.family].lineage.tree
}

// These two are for a single pair. For many, `rank_among` shares the work.
pub fn relatedness_of_pair(male: Member, female: Member, families: [Solved]) -> Relatedness {
  claim result == relatedness_of(male, female, families)

  lineage = families[male.family].lineage
  if not lineage.positions.has(female.row(families)) { return 0 }
  lineage.between(male.row(families), female.row(families), Kinship.of(lineage.tree))
}

pub fn forecast_of_pair(
  male: Member,
  female: Member,
  families: [Solved],
  next_clutch: Clutch,
) -> Forecast? {
  claim identical(result, forecast_for(families, next_clutch, male, female))

  is_same_family = male.family == female.family
  joint = if is_same_family { some(families[male.family].odds.jointly(male.bird)) } else { none }
  next_clutch.forecast(couples(families, male, female, joint))
}

// One male's permitted pairings.
data Prospects { revealing: List<Pairing> = [], has_permitted_pair: Bool = false }

// `relatives` is for the male's lineage.
fn Prospects.of(
  male: Member,
  females: [Member],
  families: [Solved],
  relatives: Kinship,
  next_clutch: Clutch,
  limit: Share,
) -> Prospects {
  proved require is_breeder(male, :male, families) and are_breeders(females, :female, families)
  proved require relatives.describes(families[male.family].lineage.tree.birds)
  claim are_his_revealing(result.revealing, male, females, families, next_clutch, limit)
  claim every female in females {
    if is_permitted(male, female, families, limit) { result.has_permitted_pair }
  }

  lineage = families[male.family].lineage
  his_row = male.row(families)

  // The male's joint odds are costly, and are only needed for a permitted mate in his own family.
  needs_joint = females.any(
    female => female.family == male.family
      and kinship.is_within(lineage.between(his_row, female.row(families), relatives), limit)
  )
  joint = if needs_joint { some(families[male.family].odds.jointly(male.bird)) } else { none }
  var prospects = Prospects {}
  for f, female in females {
    invariant are_his_revealing(
      prospects.revealing,
      male,
      females[..f],
      families,
      next_clutch,
      limit,
    )
    invariant prospects.has_permitted_pair
      or every other in females[..f] { not is_permitted(male, other, families, limit) }

    relatedness = lineage.between(his_row, female.row(families), relatives)
    prove relatedness == relatedness_of(male, female, families)
    if not kinship.is_within(relatedness, limit) { continue }
    prospects.has_permitted_pair = true
    forecast = next_clutch.forecast(couples(families, male, female, joint))
    prove identical(forecast, forecast_for(families, next_clutch, male, female))
    if forecast is none { continue }
    pairing = Pairing { male, female, relatedness, forecast }
    prove is_revealing(pairing, families, next_clutch, limit)
    prove not females[..f].has(female)
    prospects.revealing.push(pairing)
  }

  prospects
}

fn couples(families: [Solved], male: Member, female: Member, joint: JointOdds?) -> List<Couple> {
  if male.family == female.family {
    return (joint else panic("a mate in his family needs joint odds")).couples(female.bird)
  }

  odds.independent_couples(
    families[male.family].odds,
    male.bird,
    families[female.family].odds,
    female.bird,
  )
}

// The best pairings so far, and some that may be better. Those wait until there are enough of them
// to be worth a sort, since putting each in its place would move most of a long list every time.
data Shortlist { best: List<Pairing> = [], waiting: List<Pairing> = [] }

fn Shortlist.offer(edit self, pairing: Pairing, families: [Solved], rank_by: RankBy, top: Top) {
  proved require @is_valid(families, rank_by, top)
  proved require every kept in @all() { not is_same_pair(kept, pairing) }
  claim @is_valid(families, rank_by, top)
  claim every kept in @all() {
    identical(kept, pairing) or is_listed((old self).all(), kept)
  }

  claim @accounts_for(pairing, families, rank_by, top)
  claim every other: Pairing {
    if (old self).accounts_for(other, families, rank_by, top) {
      @accounts_for(other, families, rank_by, top)
    }
  }

  if @best.size == top
      and @best.last() is some(worst)
      and sort_key(worst, families, rank_by) < sort_key(pairing, families, rank_by) {
    return
  }

  @waiting.push(pairing)
  if @waiting.size >= top { @merge(families, rank_by, top) }
}

fn Shortlist.merge(edit self, families: [Solved], rank_by: RankBy, top: Top) {
  proved require @is_valid(families, rank_by, top)
  claim @is_valid(families, rank_by, top) and @waiting.is_empty()
  claim every kept in @best { is_listed((old self).all(), kept) }
  claim every other: Pairing {
    if (old self).accounts_for(other, families, rank_by, top) {
      is_listed_or_beaten(@best, other, families, rank_by, top)
    }
  }

  @best.append(replace(edit @waiting, []))
  @best.sort_by(pairing => sort_key(pairing, families, rank_by))
  prove every other: Pairing {
    if every kept in old @best { is_as_good(kept, other, families, rank_by) } {
      every at in 0..(old @best).size { is_as_good(@best[at], other, families, rank_by) }
    }
  } by {
    stays_beaten(old @best, old @waiting, @best, other, families, rank_by)
  }

  @best.truncate(top)
}

// Pairings and plans both go by the chosen measure, then by the other, and then to the less
// related.
pub fn Pairing.worth(self, rank_by: RankBy) -> Worth {
  (reveals, settles) = (billionths(@reveals()), billionths(@settles()))
  match rank_by {
    :reveals => Worth { first: reveals, second: settles, third: -@relatedness }
    :settles => Worth { first: settles, second: reveals, third: -@relatedness }
  }
}

// The smallest key is best. Pairings of equal worth go to the birds that are recorded first.
pub data SortKey { negated_worth: Worth, male_line: Size, female_line: Size }

pub SortKey is Ordered

pub fn sort_key(pairing: Pairing, families: [Solved], rank_by: RankBy) -> SortKey {
  SortKey {
    negated_worth: nothing.minus(pairing.worth(rank_by)),
    male_line: pairing.male.record(families).line,
    female_line: pairing.female.record(families).line,
  }
}

// Rounding keeps the noise in a float's last digits from breaking a tie. Chances such as 1/1024
// are just halfway between two billionths, so the nudge rounds them up, whatever their noise.
fn billionths(measure: F64) -> Int {
  claim result == score(measure)

  (measure * 1e9 + 1e-4).round().to_int() else panic("a forecast is at most 2")
}
