import ./genetics { Gene, Inheritance, Looks, Sex }
import ./model
import ./samples {
  Eighths, birds_of, bred_birds, family_of, one_in_ten, random_birds, random_gene, shuffled, wish,
}
import ./survey { Survey }

fn ranked(
  gene: Gene,
  birds: [Bird],
  wishes: Wishes,
  top: Top = 1000,
) -> List<(Bird, Bird, Forecast)> {
  families = Survey.of(gene, birds, 1_000_000).solved
  rank(families, Clutch.new(gene, 3), wishes, top).best.map(pairing => {
    forecast = pairing.forecast else panic("a listed pairing reveals something")
    (copy pairing.male.record(families), copy pairing.female.record(families), forecast)
  })
}

fn pairs(rows: Str, wishes: Wishes, top: Top = 1000) -> Text {
  ranked(one_in_ten(:recessive), birds_of(rows), wishes, top)
    .map(((male, female, _)) => "{male.name}+{female.name}")
    .join(" ")
}

const siblings = "A,,ordinary,, B,,ordinary,, Pale,f,colored,A,B Son,m,ordinary,A,B"

test "a brother and sister are paired only if the keeper allows it" {
  expect pairs(siblings, wish(3)) == ""
  expect pairs(siblings, wish(4)) == "Son+Pale Son+B"
  expect pairs(siblings, wish(4), top: 1) == "Son+Pale"
}

test "a tie goes to the less related pair, and then to the earlier birds" {
  expect pairs("{siblings} X,f,colored,, Y,f,colored,,", wish(4)) == "Son+X Son+Y Son+Pale Son+B"
}

// The son is a carrier 1 time in 3, so either hen settles it with a chance of 0.3330078125, which
// is just halfway between two billionths. His mother's other chicks only add noise to the sums.
test "a tie holds even if it's halfway between two roundings" {
  rows = "{siblings} X,f,colored,, Y,f,colored,, D,,ordinary,Son,Y E,,ordinary,Son,Y"
    + List.filled_by(each(0..20), i => " o{i},m,ordinary,, c{i},,ordinary,o{i},B").join("")

  gene = one_in_ten(:recessive)
  families = Survey.of(gene, birds_of(rows), 1_000_000).solved
  best = rank(families, Clutch.new(gene, 10), wish(4), 3).best
  expect best.map(pairing => pairing.female.record(families).name).join(" ") == "X Y Pale"
}

test "a bird from an impossible family is never paired" {
  expect pairs("{siblings} X,f,colored,, Y,,colored,, Z,f,ordinary,Y,X", wish(0)) == ""
}

test "the likeliest proof isn't always the most revealing pairing" {
  // Likely is a carrier 2 times in 3, and Even, after one ordinary chick, 1 time in 2.
  rows = "A,,ordinary,, B,,ordinary,, C,,colored,A,B Likely,m,ordinary,A,B Even,m,ordinary,A,B"
    + " X,f,colored,, D,,ordinary,Even,X"

  expect pairs(rows, wish(0, :reveals), top: 1) == "Even+X"
  expect pairs(rows, wish(0, :settles), top: 1) == "Likely+X"
}

// The model is slow on a large flock, so it's asked just once about chicks whose records are alike.
fn with_breeders_sexed(gene: Gene, birds: [Bird]) -> List<Bird> {
  var sexed = copy birds, answers = Map<(Looks?, Size?, Size?), Sex?>()
  for at, bird in birds {
    if model.may_breed(bird) and bird.sex is none {
      sexed[at].sex = answers.get_or_insert_by(
        (bird.looks, bird.father, bird.mother),
        () => model.certain_sex(gene, birds, at),
      )
    }
  }

  sexed
}

// `histories` is given a male and a female, and returns the model's histories of at least those
// two.
fn expect_model_ranking(
  gene: Gene,
  birds: [Bird],
  eighths: Eighths,
  rank_by: RankBy,
  histories: fn(Size, Size) -> List<model.History>,
) {
  found = ranked(gene, birds, wish(eighths, rank_by))
  sexed = with_breeders_sexed(gene, birds)
  var expected_count = 0
  for m, male in sexed {
    for f, female in sexed {
      if not model.is_breeding_pair(male, female) { continue }
      if model.relatedness(birds, m, f) > F64(eighths) / 8.0 { continue }
      all = histories(m, f)
      if not model.could_reveal(gene, all, m, f) { continue }
      expected_count += 1
      expected = model.clutch_value(gene, all, m, f, 3)
      (_, _, listed) = found.first_where(
        pair => pair.0.name == male.name and pair.1.name == female.name
      ) else panic("{male.name} and {female.name} are missing")
      expect (listed.bits - expected.bits).abs() < 1e-9
      expect (listed.settles - expected.settles).abs() < 1e-9
      expect (listed.settles > 0.0) == expected.could_settle
    }
  }

  expect found.size == expected_count
  scores = found.map(pair => if rank_by is :reveals { pair.2.bits } else { pair.2.settles })
  for i in 1..scores.size { expect scores[i - 1] > scores[i] - 1e-9 }
  expect ranked(gene, birds, wish(eighths, rank_by), top: 2) == found.first_items(2)
}

test "the ranking is the model's, at any frequency" (
  seed: u64,
  inheritance: Inheritance,
  eighths: Eighths,
  rank_by: RankBy,
) {
  gene = random_gene(seed, inheritance)
  birds = random_birds(seed, 6)
  histories = model.histories(gene, birds)
  if histories.is_empty() { return }
  expect_model_ranking(gene, birds, eighths, rank_by, (_, _) => histories)
}

fn expect_model_ranking_of_large_flock(gene: Gene, birds: [Bird]) {
  // The sums are larger than any float.
  expect Survey.of(gene, birds, 1_000_000).solved
    .any(solved => { solved.odds.carrying(0).total.bit_length() > 1024 })

  expect_model_ranking(gene, birds, 6, :reveals, (male, female) => {
    model.histories_of(gene, birds, [male, female])
  })
}

// Only the first pair and four late chicks can breed. The looks of 600 birds nearly always make the
// sums outgrow a float, and 520 more chicks that nobody saw make sure, as each multiplies them
// by 4.
fn expect_model_ranking_of_few_breeders(seed: u64, inheritance: Inheritance) {
  var birds = bred_birds(seed, inheritance, 600, kept_one_in: 200)
  for position in 0..600 {
    birds[position].breed = if 2 <= position < 596 { :no } else { :yes }
  }

  sibling = copy birds.last_where(bird => bird.parents().size == 2) else panic("they have bred")
  for position in 600..1120 {
    birds.push(Bird { ..sibling, name: "b{position}", line: position + 2, sex: none, looks: none })
  }

  expect_model_ranking_of_large_flock(random_gene(seed, inheritance), birds)
}

test "the ranking of a few breeders with hundreds of chicks is the model's" (
  seed: u64,
  inheritance: Inheritance,
) {
  set_time_limit(120s)
  expect_model_ranking_of_few_breeders(seed, inheritance)
}

test "the ranking of a few breeders is the model's even if their chicks' looks add little to the sums" {
  expect_model_ranking_of_few_breeders(4339048139905491660, :recessive)
}

// A and B had a daughter that nobody saw, and her chick is colored, so one of them is a carrier.
// But each has had only ordinary chicks by a colored mate, so any history is far less likely than
// the smallest float. With equal numbers it's an even bet, and otherwise all but certain.
test "the ranking of birds whose every history is unlikely is the model's" {
  (from_a, from_b) = each((1100, 1100), (1100, 1103), (0, 1100), (1300, 100))
  rows = "A,,ordinary,, B,,ordinary,, X,,colored,, Y,,colored,, D,,,A,B E,,colored,Y,D"
    + List.filled_by(from_a, i => " a{i},,ordinary,A,X").join("")
    + List.filled_by(from_b, i => " b{i},,ordinary,Y,B").join("")

  birds = family_of(rows).birds.map(bird => Bird { ..bird, breed: :yes })
  expect_model_ranking_of_large_flock(one_in_ten(:recessive), birds)
}

// No looks are recorded, so any pair would reveal something.
test "just the pairs within the limit are listed, whatever the order of the rows" (
  seed: u64,
  eighths: Eighths,
) {
  birds = shuffled(seed, random_birds(seed, 16).map(bird => Bird { ..bird, looks: none }))
  var expected = Map<(Size, Size), F64>()
  for m, male in birds {
    for f, female in birds {
      related = model.relatedness(birds, m, f)
      if model.is_breeding_pair(male, female) and related <= F64(eighths) / 8.0 {
        expected[(male.line, female.line)] = related
      }
    }
  }

  gene = one_in_ten(:recessive)
  families = Survey.of(gene, birds, 1_000_000).solved
  best = rank(families, Clutch.new(gene, 1), wish(eighths), 1000).best
  expect best.size == expected.size
  expect expected == Map.of(
    best,
    pairing => (
      (pairing.male.record(families).line, pairing.female.record(families).line),
      F64(pairing.relatedness) / F64(kinship.whole),
    ),
  )
}

// Exact ties are nearly always at simple fractions, and two sums reach them with different noise.
test "noise doesn't change how any simple fraction is ranked" {
  for denominator in 1..=2048 {
    for numerator in 0..=denominator {
      exact = F64(numerator) / F64(denominator)
      expect billionths(exact * (1.0 - 5e-14)) == billionths(exact * (1.0 + 5e-14))
    }
  }
}

test "the ranking among some birds is the whole ranking's pairings of those birds" (
  seed: u64,
  inheritance: Inheritance,
  eighths: Eighths,
) {
  gene = random_gene(seed, inheritance)
  families = Survey.of(gene, shuffled(seed, random_birds(seed, 12)), 1_000_000).solved
  (next_clutch, wishes) = (Clutch.new(gene, 3), wish(eighths))
  males = breeders(families, :male).filter(male => male.bird != 1)
  females = breeders(families, :female).filter(female => female.bird != 2)
  expect rank_among(males, females, families, next_clutch, wishes, Int.max_value()).best
    == rank(families, next_clutch, wishes, 1000).best
      .filter(pairing => males.has(pairing.male) and females.has(pairing.female))
}
