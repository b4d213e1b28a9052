import ./genetics { Inheritance }
import ./kinship { Kinship }
import ./model
import ./records { Bird }
import ./samples { bred_birds, family_of, one_in_ten, random_birds, random_gene }

fn odds_of(gene: Gene, family: Family) -> Odds? {
  Odds.of(gene, family, try deduction.deduce(gene, family.birds), 1_000_000)
}

// Each bird's chance, in the order of the rows, which has to put parents first.
fn chances(inheritance: Inheritance, rows: Str) -> List<Text> {
  family = family_of(rows)
  odds = odds_of(one_in_ten(inheritance), family) else return []
  List.filled_by(family.birds.size, bird => odds.carrying(bird).fraction())
}

const colored_chick = "A,,ordinary,, B,,ordinary,, C,,colored,A,B"

test "the ordinary sibling of a colored chick has the textbook's chance of carrying the gene" {
  expect chances(:recessive, "{colored_chick} D,,ordinary,A,B") == ["1", "1", "1", "2/3"]
  expect chances(:sex_linked, "{colored_chick} D,m,ordinary,A,B E,f,ordinary,A,B F,,ordinary,A,B")
    == ["1", "0", "1", "1/2", "0", "1/3"]
}

test "each ordinary chick from a colored mate halves the odds on a carrier" {
  rows = "{colored_chick} D,m,ordinary,A,B E,f,colored,,"
  expect chances(:recessive, "{rows} F,,ordinary,D,E")[3] == "1/2"
  expect chances(:recessive, "{rows} F,,ordinary,D,E G,,ordinary,D,E")[3] == "1/3"

  // 1 / (2^99 + 1), which no float or machine integer holds.
  chicks = List.filled_by(100, i => "F{i},,ordinary,D,E").join(" ")
  expect chances(:recessive, "{rows} {chicks}")[3] == "1/633825300114114700748351602689"
}

test "a bird with no relatives has the odds of any outsider with its looks" {
  expect chances(:recessive, "A,,ordinary,,") == ["2/11"]
  expect chances(:recessive, "A,,,,") == ["19/100"]
  expect chances(:sex_linked, "A,f,,,") == ["1/10"]
}

fn expect_chance(odds: Odds, bird: Size, histories: [model.History]) {
  found = odds.carrying(bird)
  expect found.favorable.mul(model.total_weight(histories))
    == found.total.mul(model.carrying_weight(histories, bird))
}

test "every chance is the model's, at any frequency" (seed: u64, inheritance: Inheritance) {
  gene = random_gene(seed, inheritance)
  birds = random_birds(seed, 6 + Int(seed % 2))
  histories = model.histories(gene, birds)
  odds = odds_of(gene, Family { birds }) else {
    expect histories.is_empty()
    return
  }

  for bird in 0..birds.size { expect_chance(odds, bird, histories) }
}

test "every chance in a large inbred flock is the model's" (seed: u64, inheritance: Inheritance) {
  gene = random_gene(seed, inheritance)
  birds = bred_birds(seed, inheritance, 40)
  odds = odds_of(gene, Family { birds }) else panic("the flock was really bred")
  for bird in 0..birds.size {
    expect_chance(odds, bird, model.histories_of(gene, birds, [bird]))
  }
}

test "chances from all through a flock of hundreds are the model's" {
  inheritance = each(Inheritance.all)
  gene = random_gene(7, inheritance)
  birds = bred_birds(7, inheritance, 400)
  odds = odds_of(gene, Family { birds }) else panic("the flock was really bred")
  doubtful = List.filled_by(400, bird => bird).filter(bird => odds.outcomes[bird].size > 1)
  expect doubtful.size > 100
  for i in 0..doubtful.size by 10 {
    expect_chance(odds, doubtful[i], model.histories_of(gene, birds, [doubtful[i]]))
  }
}

test "two birds with an ordinary chick are less likely both to be carriers" {
  family = family_of("A,,ordinary,, B,,ordinary,, C,,ordinary,A,B")
  odds = odds_of(one_in_ten(:recessive), family) else panic("the records are possible")
  couples = odds.jointly(0).couples(1)
  expect couples.map(couple => (couple.father, couple.mother))
    == [(:clear, :clear), (:clear, :carrier), (:carrier, :clear), (:carrier, :carrier)]
  expect couples.map(couple => couple.chance)
    == [81.0 / 120.0, 18.0 / 120.0, 18.0 / 120.0, 3.0 / 120.0]
}

test "birds of different families are independent" {
  fathers = odds_of(one_in_ten(:sex_linked), family_of("A,m,ordinary,,"))
    else panic("the records are possible")
  mothers = odds_of(one_in_ten(:sex_linked), family_of("B,f,colored,,"))
    else panic("the records are possible")
  expect independent_couples(fathers, 0, mothers, 0) == [
    Couple { father: :clear, mother: :colored_hen, chance: 9.0 / 11.0 },
    Couple { father: :carrier, mother: :colored_hen, chance: 2.0 / 11.0 },
  ]
}

// These flocks are too tangled for the model. But if nobody saw any bird, its chance follows from
// its parents' relatedness alone: it's 1/10 if its two copies are the same one, and otherwise
// 19/100.
test "in a large inbred flock, the odds agree with the birds' relatedness" (seed: u64) {
  family = Family { birds: random_birds(seed, 30).map(bird => Bird { ..bird, looks: none }) }
  odds = odds_of(one_in_ten(:recessive), family) else panic("nothing was seen")
  relatives = Kinship.of(family)
  for position, bird in family.birds {
    same_copy = F64(relatives.between(bird.father, bird.mother)) / F64(2 * kinship.whole)
    expect (odds.carrying(position).to_float() - (0.19 - 0.09 * same_copy)).abs() < 1e-12
  }
}
