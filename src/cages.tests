import random
import ./genetics { Gene, Inheritance }
import ./model
import ./records { Bird }
import ./samples { Eighths, birds_of, one_in_ten, random_birds, random_gene, shuffled, wish }
import ./survey { Survey }

fn planned(rows: Str, wishes: Wishes, cages: Int) -> Text {
  (gene, flock) = (one_in_ten(:recessive), birds_of(rows))
  families = Survey.of(gene, flock, 1_000_000).solved
  plan(families, Clutch.new(gene, 3), wishes, Season.of(cages, [], Set(), flock))
    .map(cage => [cage.pairing.male, cage.pairing.female].map(bird => bird.record(families).name))
    .map(names => names.join("+"))
    .join(" ")
}

// Son and Other are equally in doubt, and Pale and X are both colored. Son is Pale's brother.
test "plans that tie go to the less related pairs, though that gives up the ranking's first" {
  rows = "Other,m,ordinary,C,D X,f,colored,, Son,m,ordinary,A,B Pale,f,colored,A,B"
    + " A,,ordinary,, B,,ordinary,, C,,ordinary,, D,,ordinary,, E,,colored,C,D"

  expect planned(rows, wish(4), 1) == "Other+X"
  expect planned(rows, wish(4), 2) == "Other+Pale Son+X"
}

fn nine_places(measure: F64) -> Int {
  (measure * 1e9 + 1e-4).round().to_int() else panic("it's at most 2")
}

fn cock_and_hen_rows(pairing: Pairing, families: [Solved]) -> (Size, Size) {
  (pairing.male.record(families).line - 2, pairing.female.record(families).line - 2)
}

// The ranking's figures are compared with the model's in pairings.tests, so here they're given.
test "the plan is the best of all plans, and just the pairs that aren't permitted can't be kept" (
  seed: u64,
  inheritance: Inheritance,
  eighths: Eighths,
  rank_by: RankBy,
  has_doubts: Bool,
) {
  gene = random_gene(seed, inheritance)
  flock = shuffled(
    seed,
    random_birds(seed, 8)
      + random_birds(~seed, 4).map(bird => { Bird { ..bird, father: none, mother: none } }),
  ).map(bird => Bird { ..bird, is_doubted: has_doubts and bird.line % 5 == 0 })

  families = Survey.of(gene, flock, 1_000_000).solved
  var rng = random.new(seed), rows = families.flat_map(solved => copy solved.family.rows)
  for _ in 0..20 {
    rng.shuffle(edit rows)
    kept = List.filled_by(rng.below(3), i => Pair.of(rows[2 * i], rows[2 * i + 1]))
    apart = List
      .filled_by(rng.below(20), _ => Pair.of(rng.below(12), rng.below(12)))
      .filter(pair => pair.first != pair.second and not kept.has(pair))

    season = Season.of(max(kept.size, rng.between(1, 5)), kept, Set.of(apart), flock)
    expect_model_plan(gene, flock, families, wish(eighths, rank_by), season)
  }
}

fn expect_model_plan(
  gene: Gene,
  flock: [Bird],
  families: [Solved],
  wishes: Wishes,
  season: Season,
) {
  var sexed = copy flock
  for solved in families {
    for bird in solved.family.birds { sexed[bird.line - 2].sex = bird.sex }
  }

  limit = F64(wishes.max_related.numerator) / F64(wishes.max_related.denominator)
  refused = season.kept.filter(pair => {
    (a, b) = (sexed[pair.first], sexed[pair.second])
    not (model.is_breeding_pair(a, b) or model.is_breeding_pair(b, a))
      or a.is_doubted
      or b.is_doubted
      or model.chick_against_sex(flock, pair.first, a.sex) is not none
      or model.chick_against_sex(flock, pair.second, b.sex) is not none
      or model.relatedness(flock, pair.first, pair.second) > limit
  })

  next_clutch = Clutch.new(gene, 2)
  found = plan(families, next_clutch, wishes, season) catch e {
    expect refused.first() == e.pair
    return
  }

  expect refused.is_empty()
  for cage in found {
    (male, female) = cock_and_hen_rows(cage.pairing, families)
    expect not flock[male].is_doubted and not flock[female].is_doubted
    expect model.relatedness(flock, male, female) <= limit
  }

  expect Set.of(found.filter(cage => cage.is_kept).map(cage => pair_of(cage.pairing, families)))
    == Set.of(season.kept)

  // A kept pair that isn't in the ranking takes a cage and its birds, and adds nothing.
  ranking = pairings.rank(families, next_clutch, wishes, 1000).best
  idle = season.kept.filter(pair => not ranking.any(pairing => pair_of(pairing, families) == pair))
  allowed = ranking.filter(pairing => {
    (male, female) = cock_and_hen_rows(pairing, families)
    not season.apart.has(Pair.of(male, female))
      and not idle.any(pair => pair.has(male) or pair.has(female))
  })

  pairs = allowed.map(pairing => cock_and_hen_rows(pairing, families))
  plans = model.every_plan(pairs, season.cages - idle.size).filter(positions => {
    positions.count(at => season.kept.has(Pair.of(pairs[at].0, pairs[at].1)))
      == season.kept.size - idle.size
  })

  worths = allowed.map(pairing => {
    (reveals, settles) = (nine_places(pairing.reveals()), nine_places(pairing.settles()))
    (first, second) = if wishes.rank_by is :reveals {
      (reveals, settles)
    } else {
      (settles, reveals)
    }

    (first, second, -i128(pairing.relatedness))
  })

  expect found.filter(cage => cage.pairing.forecast is not none).map(cage => cage.pairing)
    == model.best_plan(plans, worths).map(at => allowed[at])
  expect found.count(cage => cage.pairing.forecast is none) == idle.size
}
