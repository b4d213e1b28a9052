// Works out each bird's exact odds, by summing over all the inheritances that fit the records.
import big { Nat }
import ./chance { Chance }
import ./clutch { Couple }
import ./deduction { Candidates }
import ./family { Family }
import ./genetics { Gene, Genotype }
import ./plan { Plan }
import ./records { Bird }
import ./weights { Table }

// The total weight of the inheritances in which a bird has this genotype. It's never 0.
pub data Outcome { genotype: Genotype, weight: Nat }

pub type Odds {
  outcomes: List<List<Outcome>>,  // for each bird
  network: Network,
}

// A table for each bird, and the plan for merging them.
type Network { candidates: List<Candidates>, counts: List<Size>, tables: List<Table>, steps: Plan }

// `candidates` has to come from `deduction.deduce`, so the records are known to be possible.
pub fn Odds.of(gene: Gene, family: Family, candidates: [Candidates], max_cells: Int) -> Odds {
  counts = candidates.map(genotypes => Size(genotypes.size))
  tables = List.filled_by(family.birds.size, bird => {
    inheritance_table(gene, candidates, bird, family.birds[bird])
  })

  steps = Plan.new(tables.map(table => table.scope), counts, max_cells)
  network = Network { candidates, counts, tables, steps }
  Odds { outcomes: network.outcomes(network.tables), network }
}

// Returns each bird's outcomes, given each bird's table.
fn Network.outcomes(self, take tables: List<Table>) -> List<List<Outcome>> {
  for merge in @steps.merges {
    scope = @steps.scopes[merge.merged]
    tables.push(weights.merge(tables[merge.left], tables[merge.right], scope, @counts))
  }

  // Going back through the merges gives each table its complement: all the other birds' tables,
  // merged. So one pass each way serves every bird.
  var complements = List.filled(tables.size, Table.one())
  for _, merge in reverse @steps.merges {
    above = replace(edit complements[merge.merged], Table.one())
    for (side, other) in [(merge.left, merge.right), (merge.right, merge.left)] {
      complements[side] = weights.merge(above, tables[other], @steps.scopes[side], @counts)
    }
  }

  List.filled_by(@candidates.size, bird => {
    sums = weights.merge(complements[bird], tables[bird], [bird], @counts).cells
    outcomes =
      List.filled_by(sums.size, i => Outcome { genotype: @candidates[bird][i], weight: sums[i] })
    outcomes.filter(outcome => not outcome.weight.is_zero())
  })
}

// Returns each bird's outcomes, counting only the inheritances in which `bird` has this genotype.
fn Network.outcomes_if(self, bird: Size, genotype: Genotype) -> List<List<Outcome>> {
  cells =
    @candidates[bird].map(candidate => Nat.from_u64(if candidate == genotype { 1 } else { 0 }))
  var tables = @tables
  tables[bird] =
    weights.merge(tables[bird], Table { scope: [bird], cells }, tables[bird].scope, @counts)
  @outcomes(tables)
}

// The weight of each way that a chick could have come from its parents. A bird with one candidate
// is left out of the scope, which doesn't move any cell, and cuts the loops that run through it.
fn inheritance_table(gene: Gene, candidates: [Candidates], chick: Size, bird: Bird) -> Table {
  var cells = List<Nat>()
  for genotype in candidates[chick] {
    for father in deduction.parent_candidates(candidates, bird.father) {
      for mother in deduction.parent_candidates(candidates, bird.mother) {
        cells.push(Nat.from_u64(u64(gene.weight(genotype, father, mother))))
      }
    }
  }

  Table { scope: ([chick] + bird.parents()).filter(at => candidates[at].size > 1), cells }
}

// The chance that the bird has at least one copy of the color gene, whether or not it shows.
pub fn Odds.carrying(self, bird: Size) -> Chance {
  outcomes = @outcomes[bird]
  Chance {
    favorable: total_weight(outcomes.filter(outcome => outcome.genotype.has_gene())),
    total: total_weight(outcomes),
  }
}

// One bird's odds together with those of each bird in its family. Relatives' genes go together, and
// so do those of two birds that have had chicks, so their own chances can't just be multiplied.
pub type JointOdds { cases: List<(Genotype, List<List<Outcome>>)>, total: Nat }

pub fn Odds.jointly(self, father: Size) -> JointOdds {
  cases = @outcomes[father].map(outcome => {
    (outcome.genotype, @network.outcomes_if(father, outcome.genotype))
  })

  JointOdds { cases, total: total_weight(@outcomes[father]) }
}

pub fn JointOdds.couples(self, mother: Size) -> List<Couple> {
  @cases.flat_map(((father, outcomes)) => outcomes[mother].map(outcome => Couple {
    father,
    mother: outcome.genotype,
    chance: Chance { favorable: outcome.weight, total: @total }.to_float(),
  }))
}

// For a father and a mother from different families, whose genes are independent.
pub fn independent_couples(
  fathers: Odds,
  father: Size,
  mothers: Odds,
  mother: Size,
) -> List<Couple> {
  hens = mothers.genotype_chances(mother)
  fathers.genotype_chances(father).flat_map(((cock, cock_chance)) => {
    hens.map(((hen, hen_chance)) => Couple {
      father: cock,
      mother: hen,
      chance: cock_chance * hen_chance,
    })
  })
}

fn Odds.genotype_chances(self, bird: Size) -> List<(Genotype, F64)> {
  total = total_weight(@outcomes[bird])
  @outcomes[bird].map(
    outcome => (outcome.genotype, Chance { favorable: outcome.weight, total }.to_float())
  )
}

fn total_weight(outcomes: [Outcome]) -> Nat { chance.sum(outcomes.map(outcome => outcome.weight)) }
