// Works out each bird's exact odds, by summing over all the inheritances that fit the records.
import big { Nat }
import ./chance { Chance }
import ./deduction { Candidates }
import ./family { Family }
import ./genetics { Gene, Genotype }
import ./plan { Plan }
import ./records { Bird }
import ./weights { Table }

// The total weight of the inheritances in which a bird has this genotype.
pub data Outcome { genotype: Genotype, weight: Nat }

pub type Odds {
  pub readonly outcomes: List<List<Outcome>>,  // for each bird
}

// `candidates` has to come from `deduction.deduce`, so the records are known to be possible.
pub fn Odds.of(gene: Gene, family: Family, candidates: [Candidates], max_cells: Int) -> Odds {
  counts = candidates.map(genotypes => Size(genotypes.size))
  var tables = List.filled_by(family.birds.size, bird => {
    inheritance_table(gene, candidates, bird, family.birds[bird])
  })

  steps = Plan.new(tables.map(table => table.scope), counts, max_cells)
  for merge in steps.merges {
    scope = steps.scopes[merge.merged]
    tables.push(weights.merge(tables[merge.left], tables[merge.right], scope, counts))
  }

  // Going back through the merges gives each table its complement: all the other birds' tables,
  // merged. So one pass each way serves every bird.
  var complements = List.filled(tables.size, Table.one())
  for _, merge in reverse steps.merges {
    above = replace(edit complements[merge.merged], Table.one())
    for (side, other) in [(merge.left, merge.right), (merge.right, merge.left)] {
      complements[side] = weights.merge(above, tables[other], steps.scopes[side], counts)
    }
  }

  outcomes = List.filled_by(candidates.size, bird => {
    sums = weights.merge(complements[bird], tables[bird], [bird], counts).cells
    List.filled_by(sums.size, i => Outcome { genotype: candidates[bird][i], weight: sums[i] })
  })

  Odds { outcomes }
}

// The weight of each way that a chick could have come from its parents. A bird with one candidate
// is left out of the scope, which doesn't move any cell, and cuts the loops that run through it.
fn inheritance_table(gene: Gene, candidates: [Candidates], chick: Size, bird: Bird) -> Table {
  var cells = List<Nat>()
  for genotype in candidates[chick] {
    for father in deduction.parent_candidates(candidates, bird.father) {
      for mother in deduction.parent_candidates(candidates, bird.mother) {
        cells.push(Nat.from_u64(u64(gene.weight(genotype, father, mother))))
      }
    }
  }

  Table { scope: ([chick] + bird.parents()).filter(at => candidates[at].size > 1), cells }
}

// The chance that the bird has at least one copy of the color gene, whether or not it shows.
pub fn Odds.carrying(self, bird: Size) -> Chance {
  outcomes = @outcomes[bird]
  Chance {
    favorable: total_weight(outcomes.filter(outcome => outcome.genotype.has_gene())),
    total: total_weight(outcomes),
  }
}

fn total_weight(outcomes: [Outcome]) -> Nat { chance.sum(outcomes.map(outcome => outcome.weight)) }
