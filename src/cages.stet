// Plans the season: which pair goes in each breeding cage.
part cage_terms, proofs/cages

import ./breeding { Barred }
import ./clutch { Clutch }
import ./kinship { Relatedness }
import ./market { Offer }
import ./matching
import ./pairings { Pairing, RankBy, Wishes }
import ./season { Pair, Season }
import ./share { Share }
import ./survey { Member, Solved }
import ./worth { Total, Worth }

// Only a kept pair can reveal nothing.
pub data Cage { pairing: Pairing, is_kept: Bool = false }

pub data NotPermitted { pair: Pair, reason: Objection }

pub type Objection = barred(Barred) | too_related(Relatedness)

// The first row of the records that has a kept bird whose family gets no odds.
pub fn kept_without_odds(season: Season, families: [Solved]) -> Size? {
  rows = season.kept.map(pair => pair.first) + season.kept.map(pair => pair.second)
  rows.filter(row => Member.in_row(row, families) is none).min()
}

// Returns the best plan, in the ranking's order. Each kept bird has to have odds.
pub fn plan(families: [Solved], next_clutch: Clutch, wishes: Wishes, season: Season) -> List<Cage> {
  // It never uses a bird twice, or more cages than the keeper has.
  claim if succeeds {
    result.size <= season.cages and has_no_bird_twice(result.map(cage => cage.pairing), families)
  }

  // It has every kept pair, and marks just those as kept. It has none that's kept apart.
  claim if succeeds {
    (every pair in season.kept {
      any cage in result { pair_in(cage.pairing, families) == pair }
    })
      and every cage in result {
        cage.is_kept == season.kept.has(pair_in(cage.pairing, families))
          and not season.apart.has(pair_in(cage.pairing, families))
      }
  }

  // Each pair is permitted, even if it's kept, and has its own figures.
  claim if succeeds {
    every cage in result { is_right(cage, families, next_clutch, wishes.max_related) }
  }

  // There's no better way to fill the cages that the kept pairs leave.
  claim every rival: [Pairing] {
    if succeeds and fits_around_kept(rival, families, next_clutch, wishes.max_related, season) {
      total(rival, wishes.rank_by).is_at_most(total(not_kept(result), wishes.rank_by))
    }
  }

  kept = season.kept.map(pair => kept_cage(pair, families, next_clutch, wishes.max_related))
  others = best_around_kept(families, next_clutch, wishes, season)
  filled = kept + others.map(pairing => Cage { pairing })
  prove has_no_bird_twice(filled.map(cage => cage.pairing), families)
  prove every cage in filled { is_right(cage, families, next_clutch, wishes.max_related) }
  prove every cage in filled {
    cage.is_kept == season.kept.has(pair_in(cage.pairing, families))
      and not season.apart.has(pair_in(cage.pairing, families))
  }

  prove identical(not_kept(filled), others)
  in_ranking_order(filled, families, wishes.rank_by)
}

fn in_ranking_order(filled: [Cage], families: [Solved], rank_by: RankBy) -> List<Cage> {
  claim is_permutation(result, filled)
  claim total(not_kept(result), rank_by) == total(not_kept(filled), rank_by)
  claim if has_no_bird_twice(filled.map(cage => cage.pairing), families) {
    has_no_bird_twice(result.map(cage => cage.pairing), families)
  }

  sorted = filled.sorted_by(cage => pairings.sort_key(cage.pairing, families, rank_by))
  proof order_keeps_total(sorted, filled, rank_by)
  sorted
}

fn kept_cage(pair: Pair, families: [Solved], next_clutch: Clutch, limit: Share) -> Cage {
  claim if succeeds {
    result.is_kept
      and pair_in(result.pairing, families) == pair
      and pair.first != pair.second
      and is_right(result, families, next_clutch, limit)
  }

  first = Member.in_row(pair.first, families) else panic("each kept bird has odds")
  second = Member.in_row(pair.second, families) else panic("each kept bird has odds")
  (male, female) = breeding.cock_and_hen(first, second, families) catch barred {
    fail NotPermitted { pair, reason: :barred(barred) }
  }

  relatedness = pairings.relatedness_of_pair(male, female, families)
  if not kinship.is_within(relatedness, limit) {
    fail NotPermitted { pair, reason: :too_related(relatedness) }
  }

  forecast = pairings.forecast_of_pair(male, female, families, next_clutch)
  Cage { pairing: Pairing { male, female, relatedness, forecast }, is_kept: true }
}

// Fills the cages that the kept pairs leave, from the birds that they leave.
fn best_around_kept(
  families: [Solved],
  next_clutch: Clutch,
  wishes: Wishes,
  season: Season,
) -> List<Pairing> {
  claim fits_around_kept(result, families, next_clutch, wishes.max_related, season)
  claim every rival: [Pairing] {
    if fits_around_kept(rival, families, next_clutch, wishes.max_related, season) {
      total(rival, wishes.rank_by).is_at_most(total(result, wishes.rank_by))
    }
  }

  males = breeding.breeders(families, :male).filter(bird => is_free(bird, families, season))
  females = breeding.breeders(families, :female).filter(bird => is_free(bird, families, season))
  ranked = pairings.rank_among(males, females, families, next_clutch, wishes, Int.max_value()).best
    .filter(pairing => not season.apart.has(pair_of(pairing, families)))

  offers = ranked.map(pairing => offer_for(pairing, families, wishes.rank_by))
  spare = season.cages - season.kept.size
  positions = matching.best(offers, spare)
  chosen = positions.map(at => ranked[at])
  prove positions.map(at => offers[at]) == offers_of(chosen, families, wishes.rank_by)
  proof offers_are_alike(chosen, families, wishes.rank_by, spare)
  prove every pairing: Pairing {
    if is_open(pairing, families, next_clutch, wishes.max_related, season) {
      offers.has(offer_of(pairing, families, wishes.rank_by))
    }
  }

  prove every rival: [Pairing] {
    if fits_around_kept(rival, families, next_clutch, wishes.max_related, season) {
      total(rival, wishes.rank_by).is_at_most(total(chosen, wishes.rank_by))
    }
  } by {
    offers_are_alike(rival, families, wishes.rank_by, spare)
  }

  chosen
}

fn is_free(bird: Member, families: [Solved], season: Season) -> Bool {
  not season.kept.any(pair => pair.has(bird.row(families)))
}

fn pair_of(pairing: Pairing, families: [Solved]) -> Pair {
  Pair.of(pairing.male.row(families), pairing.female.row(families))
}

fn offer_for(pairing: Pairing, families: [Solved], rank_by: RankBy) -> Offer {
  claim result == offer_of(pairing, families, rank_by)

  Offer {
    cock: pairing.male.row(families),
    hen: pairing.female.row(families),
    worth: pairing.worth(rank_by),
  }
}
