// Plans the season: which pair goes in each breeding cage.
import ./clutch { Clutch, Forecast }
import ./kinship { Relatedness }
import ./market { Offer }
import ./matching
import ./pairings { Member, Pairing, RankBy, Wishes }
import ./season { Pair, Season }
import ./share { Share }
import ./survey { Solved }
import ./worth { Worth }

// Only a kept pair can reveal nothing, and then its forecast is all 0.
pub data Cage { pairing: Pairing, is_kept: Bool = false, reveals_nothing: Bool = false }

pub data NotPermitted { pair: Pair, reason: Objection }
pub type Objection = not_cock_and_hen | marked_no(row: Size) | too_related(Relatedness)

// The first row of the records that has a kept bird whose family gets no odds.
pub fn kept_without_odds(season: Season, families: [Solved]) -> Size? {
  rows = season.kept.map(pair => pair.first) + season.kept.map(pair => pair.second)
  rows.filter(row => Member.in_row(row, families) is none).min()
}

// Returns the best plan, in the ranking's order. Each kept bird has to have odds. `wishes.top` has
// no effect.
pub fn plan(families: [Solved], next_clutch: Clutch, wishes: Wishes, season: Season) -> List<Cage> {
  kept = season.kept.map(pair => kept_cage(pair, families, next_clutch, wishes.max_related))
  others = best_around_kept(families, next_clutch, wishes, season).map(pairing => Cage { pairing })
  (kept + others).sorted_by(cage => pairings.sort_key(cage.pairing, families, wishes.rank_by))
}

fn kept_cage(pair: Pair, families: [Solved], next_clutch: Clutch, limit: Share) -> Cage {
  first = Member.in_row(pair.first, families) else panic("each kept bird has odds")
  second = Member.in_row(pair.second, families) else panic("each kept bird has odds")
  (male, female) = if first.record(families).sex == :male {
    (first, second)
  } else {
    (second, first)
  }

  if male.record(families).sex != :male or female.record(families).sex != :female {
    fail NotPermitted { pair, reason: :not_cock_and_hen }
  }

  if [first, second].first_where(bird => not bird.record(families).can_breed) is some(retired) {
    fail NotPermitted { pair, reason: :marked_no(retired.row(families)) }
  }

  relatedness = pairings.relatedness_of_pair(male, female, families)
  if not kinship.is_within(relatedness, limit) {
    fail NotPermitted { pair, reason: :too_related(relatedness) }
  }

  found = pairings.forecast_of_pair(male, female, families, next_clutch)
  forecast = found else Forecast { bits: 0.0, settles: 0.0 }
  pairing = Pairing { male, female, relatedness, forecast }
  Cage { pairing, is_kept: true, reveals_nothing: found is none }
}

// Fills the cages that the kept pairs leave, from the birds that they leave.
fn best_around_kept(
  families: [Solved],
  next_clutch: Clutch,
  wishes: Wishes,
  season: Season,
) -> List<Pairing> {
  males = pairings.breeders(families, :male).filter(bird => is_free(bird, families, season))
  females = pairings.breeders(families, :female).filter(bird => is_free(bird, families, season))
  ranked = pairings.candidates(males, females, families, next_clutch, wishes.max_related)
    .filter(pairing => not season.apart.has(pair_of(pairing, families)))
    .sorted_by(pairing => pairings.sort_key(pairing, families, wishes.rank_by))

  offers = ranked.map(pairing => offer_for(pairing, families, wishes.rank_by))
  spare = season.cages - season.kept.size
  matching.best(offers, spare).map(at => ranked[at])
}

fn is_free(bird: Member, families: [Solved], season: Season) -> Bool {
  not season.kept.any(pair => pair.has(bird.row(families)))
}

fn pair_of(pairing: Pairing, families: [Solved]) -> Pair {
  Pair.of(pairing.male.row(families), pairing.female.row(families))
}

// Plans are compared by the measures that rank pairings, but there the smallest is best.
fn offer_for(pairing: Pairing, families: [Solved], rank_by: RankBy) -> Offer {
  (first, second, relatedness, _, _) = pairings.sort_key(pairing, families, rank_by)
  Offer {
    cock: pairing.male.row(families),
    hen: pairing.female.row(families),
    worth: Worth { first: -first, second: -second, third: -relatedness },
  }
}
