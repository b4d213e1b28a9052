// Plans the season: which pair goes in each breeding cage.
import ./clutch { Clutch }
import ./market { Market, Offer }
import ./pairings { Pairing, RankBy, Wishes }
import ./season { Pair, Season }
import ./survey { Solved }
import ./ties
import ./worth { Worth }

// Returns the best plan, in the ranking's order. `wishes.top` has no effect.
pub fn plan(
  families: [Solved],
  next_clutch: Clutch,
  wishes: Wishes,
  season: Season,
) -> List<Pairing> {
  males = pairings.breeders(families, :male)
  females = pairings.breeders(families, :female)
  ranked = pairings.candidates(males, females, families, next_clutch, wishes.max_related)
    .filter(pairing => not season.apart.has(pair_of(pairing, families)))
    .sorted_by(pairing => pairings.sort_key(pairing, families, wishes.rank_by))

  offers = ranked.map(pairing => offer_for(pairing, families, wishes.rank_by))
  ties.settle(Market.of(offers, season.cages), offers, season.cages).map(at => ranked[at])
}

fn pair_of(pairing: Pairing, families: [Solved]) -> Pair {
  Pair.of(pairing.male.row(families), pairing.female.row(families))
}

// Plans are compared by the measures that rank pairings, but there the smallest is best.
fn offer_for(pairing: Pairing, families: [Solved], rank_by: RankBy) -> Offer {
  (first, second, relatedness, _, _) = pairings.sort_key(pairing, families, rank_by)
  Offer {
    cock: pairing.male.row(families),
    hen: pairing.female.row(families),
    worth: Worth { first: -first, second: -second, third: -relatedness },
  }
}
