// What a pair's next clutch would tell the keeper, who counts how many of its chicks are colored.
import ./genetics { Gene, Genotype }

// Far more than any songbird lays, and few enough that no chance of a count underflows a float.
pub type ChickCount = Int where 1 <= it <= 100

// Genotypes that a pair could have, and the chance that it has them.
pub data Couple { father: Genotype, mother: Genotype, chance: F64 }

pub data Forecast {
  // What's learned on average: the mutual information of the count and the pair's genotypes. No
  // more is learned about the rest of the flock than this, since only the pair affects the clutch.
  bits: F64,
  // The chance of proving whether the father has the gene, or the mother, where that's not known.
  // It's 0 only if no clutch could prove that.
  settles: F64,
}

// `likelihoods[k][q]` is the chance of k colored chicks, if q in 4 of the pair's chicks are
// colored. `logs` has their logarithms, which are too slow to work out again for every pair.
pub type Clutch { gene: Gene, likelihoods: List<List<F64>>, logs: List<List<F64>> }

pub fn Clutch.new(gene: Gene, chicks: ChickCount) -> Clutch {
  var likelihoods = List<List<F64>>(), orders = 1.0
  for colored in 0..=chicks {
    likelihoods.push(List.filled_by(5, quarters => {
      rate = F64(quarters) / 4.0
      orders * rate.powi(colored) * (1.0 - rate).powi(chicks - colored)
    }))

    orders *= F64(chicks - colored) / F64(colored + 1)
  }

  logs = likelihoods.map(row => row.map(likelihood => likelihood.log2()))
  Clutch { gene, likelihoods, logs }
}

// `couples` lists just those that are possible. Returns none if the clutch can't tell them apart.
pub fn Clutch.forecast(self, couples: [Couple]) -> Forecast? {
  rates = couples.map(couple => @colored_quarters(couple))
  if rates.all(rate => rate == rates[0]) { return none }

  var before = Possibilities {}
  for couple in couples { before.include(couple) }

  var bits = 0.0, settles = 0.0
  for colored, likelihood in @likelihoods {
    var chance = 0.0, after = Possibilities {}
    for i, couple in couples {
      chance += couple.chance * likelihood[rates[i]]
      if likelihood[rates[i]] > 0.0 { after.include(couple) }
    }

    is_possible = after != Possibilities {}
    if is_possible and after.unsettled_birds() < before.unsettled_birds() {
      settles += max(chance, F64.smallest_normal())  // `chance` may have been rounded to 0.
    }

    for i, couple in couples {
      both = couple.chance * likelihood[rates[i]]
      if both > 0.0 { bits += both * (@logs[colored][rates[i]] - chance.log2()) }
    }
  }

  Forecast { bits, settles }
}

fn Clutch.colored_quarters(self, couple: Couple) -> Int {
  Genotype.all.sum(chick => {
    if chick.looks() is :colored { @gene.weight(chick, couple.father, couple.mother) } else { 0 }
  })
}

// What's still possible for each of the pair. It's kept apart from the chances, which are rounded.
data Possibilities {
  father_with_gene: Bool = false,
  father_without: Bool = false,
  mother_with_gene: Bool = false,
  mother_without: Bool = false,
}

fn Possibilities.include(edit self, couple: Couple) {
  if couple.father.has_gene() { @father_with_gene = true } else { @father_without = true }
  if couple.mother.has_gene() { @mother_with_gene = true } else { @mother_without = true }
}

fn Possibilities.unsettled_birds(self) -> Int {
  Int(@father_with_gene and @father_without) + Int(@mother_with_gene and @mother_without)
}
