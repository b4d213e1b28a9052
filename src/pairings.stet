// Chooses the permitted pairings whose next clutch would tell the keeper most.
import ./clutch { Clutch, Couple, Forecast }
import ./genetics { Sex }
import ./kinship { Kinship, Relatedness }
import ./odds { JointOdds }
import ./records { Bird }
import ./share { Share }
import ./survey { Solved }

pub type RankBy = reveals | settles
pub data Wishes { max_related: Share, rank_by: RankBy, top: Int }

// A bird, by its family's position and its own position in that family.
pub data Member { family: Size, bird: Size }

pub fn Member.record(self, families: [Solved]) -> read Bird {
  families[@family].family.birds[@bird]
}

pub data Pairing { male: Member, female: Member, relatedness: Relatedness, forecast: Forecast }

// `best` leaves out any pairing that would reveal nothing.
pub data Ranking { best: List<Pairing> = [], has_permitted_pair: Bool = false }

spec fn is_permitted(male: Member, female: Member, families: [Solved], limit: Share) -> Bool {
  is_breeder(male, :male, families)
    and is_breeder(female, :female, families)
    and (male.family != female.family
      or kinship.related(families[male.family].family.birds, male.bird, female.bird)
          * limit.denominator
        <= limit.numerator * kinship.whole)
}

spec fn is_breeder(member: Member, sex: Sex, families: [Solved]) -> Bool {
  solved = families.get(member.family) else return false
  bird = solved.family.birds.get(member.bird) else return false
  bird.sex == sex and bird.can_breed
}

// A forecast's measure, to nine decimal places.
spec fn score(measure: F64) -> Int { (measure * 1e9).round().to_int() else 0 }

spec fn line_of(member: Member, families: [Solved]) -> Int {
  solved = families.get(member.family) else return 0
  bird = solved.family.birds.get(member.bird) else return 0
  bird.line
}

// Whether `a` may be listed above `b`.
spec fn is_as_good(a: Pairing, b: Pairing, families: [Solved], rank_by: RankBy) -> Bool {
  more_revealed = score(a.forecast.bits) - score(b.forecast.bits)
  more_settled = score(a.forecast.settles) - score(b.forecast.settles)
  if rank_by is :settles and more_settled != 0 { return more_settled > 0 }
  if more_revealed != 0 { return more_revealed > 0 }
  if more_settled != 0 { return more_settled > 0 }
  if a.relatedness != b.relatedness { return a.relatedness < b.relatedness }
  males_apart = line_of(b.male, families) - line_of(a.male, families)
  if males_apart != 0 { return males_apart > 0 }
  line_of(a.female, families) <= line_of(b.female, families)
}

spec fn is_in_order(best: [Pairing], families: [Solved], rank_by: RankBy) -> Bool {
  every lower in 0..best.size {
    every higher in 0..lower { is_as_good(best[higher], best[lower], families, rank_by) }
  }
}

pub fn rank(families: [Solved], next_clutch: Clutch, wishes: Wishes) -> Ranking {
  // A suggested pairing never joins birds more closely related than the keeper allows.
  claim every pairing in result.best {
    is_permitted(pairing.male, pairing.female, families, wishes.max_related)
  }

  // No pairing is better than one that's listed above it.
  claim is_in_order(result.best, families, wishes.rank_by)

  females = breeders(families, :female)
  var ranking = Ranking {}
  for males in breeders(families, :male).chunks_by(male => male.family) {
    relatives = Kinship.of(families[males[0].family].family)
    for male in males {
      var joint: JointOdds? = none
      for female in females {
        is_same_family = male.family == female.family
        relatedness = if is_same_family { relatives.between(male.bird, female.bird) } else { 0 }
        if not kinship.is_within(relatedness, wishes.max_related) { continue }
        ranking.has_permitted_pair = true
        forecast = next_clutch.forecast(couples(families, male, female, edit joint)) else continue
        ranking.offer(Pairing { male, female, relatedness, forecast }, families, wishes)
      }
    }
  }

  ranking
}

fn breeders(families: [Solved], sex: Sex) -> List<Member> {
  claim every member in result { is_breeder(member, sex, families) }

  var members = List<Member>()
  for family, solved in families {
    for position, bird in solved.family.birds {
      if bird.sex == sex and bird.can_breed { members.push(Member { family, bird: position }) }
    }
  }

  members
}

// `joint` keeps the male's joint odds, which are costly, from the first time that they're needed.
fn couples(
  families: [Solved],
  male: Member,
  female: Member,
  edit joint: JointOdds?,
) -> List<Couple> {
  fathers = families[male.family].odds
  if male.family != female.family {
    return odds.independent_couples(fathers, male.bird, families[female.family].odds, female.bird)
  }

  if joint is none { joint = fathers.jointly(male.bird) }
  (joint else panic("it was just set")).couples(female.bird)
}

fn Ranking.offer(edit self, pairing: Pairing, families: [Solved], wishes: Wishes) {
  proved require is_in_order(@best, families, wishes.rank_by)
  claim is_in_order(@best, families, wishes.rank_by)
  claim every kept in @best {
    (kept.male, kept.female) == (pairing.male, pairing.female)
      or any was in old @best { (kept.male, kept.female) == (was.male, was.female) }
  }

  key = sort_key(pairing, families, wishes.rank_by)
  place = @best.partition_point(kept => sort_key(kept, families, wishes.rank_by) < key)
  prove place == 0 or is_as_good(@best[place - 1], pairing, families, wishes.rank_by)
  prove place == @best.size or is_as_good(pairing, @best[place], families, wishes.rank_by)
  @best.insert(place, pairing)
  @best.truncate(wishes.top)
}

// The smallest key is best. Ties go to the other measure, then to the less related pair, and then
// to the birds that are recorded first.
fn sort_key(pairing: Pairing, families: [Solved], rank_by: RankBy) -> (Int, Int, Int, Int, Int) {
  reveals = billionths(pairing.forecast.bits)
  settles = billionths(pairing.forecast.settles)
  (first, second) = match rank_by {
    :reveals => (reveals, settles)
    :settles => (settles, reveals)
  }

  (
    -first,
    -second,
    pairing.relatedness,
    pairing.male.record(families).line,
    pairing.female.record(families).line,
  )
}

// Rounding keeps the noise in a float's last digits from breaking a tie.
fn billionths(measure: F64) -> Int {
  claim result == score(measure)

  (measure * 1e9).round().to_int() else panic("a forecast is at most 2")
}
