// Sums the weights of all the inheritances that fit a family's records.
import ./deduction { Candidates }
import ./family { Family }
import ./genetics { Gene, Genotype }
import ./merge_order { MergeOrder }
import ./records { Bird }
import ./weights { Table, Weight }

// The total weight of the inheritances in which a bird has this genotype. It's never 0.
pub data Outcome<W> { genotype: Genotype, weight: W }

// A table for each bird, and the order in which to merge them.
pub type Network {
  candidates: List<Candidates>,
  counts: List<Size>,
  tables: List<Table<u64>>,
  order: MergeOrder,
}

pub fn Network.of(gene: Gene, family: Family, candidates: [Candidates], max_cases: Int) -> Network {
  counts = candidates.map(genotypes => Size(genotypes.size))
  tables = List.filled_by(family.birds.size, bird => {
    inheritance_table(gene, candidates, bird, family.birds[bird])
  })

  order = MergeOrder.new(tables.map(table => table.scope), counts, max_cases)
  Network { candidates, counts, tables, order }
}

// The weight of each way that a chick could have come from its parents. A bird with one candidate
// is left out of the scope, which doesn't move any cell, and cuts the loops that run through it.
fn inheritance_table(gene: Gene, candidates: [Candidates], chick: Size, bird: Bird) -> Table<u64> {
  var cells = List<u64>()
  for genotype in candidates[chick] {
    for father in deduction.parent_candidates(candidates, bird.father) {
      for mother in deduction.parent_candidates(candidates, bird.mother) {
        cells.push(u64(gene.weight(genotype, father, mother)))
      }
    }
  }

  Table { scope: ([chick] + bird.parents()).filter(at => candidates[at].size > 1), cells }
}

// Returns each bird's outcomes. If a bird and a genotype are `given`, it counts only the
// inheritances in which that bird has it.
pub fn Network.outcomes<W: Weight>(
  self,
  given: (Size, Genotype)? = none,
) -> List<List<Outcome<W>>> {
  var tables = @tables.map(table => Table {
    scope: table.scope,
    cells: table.cells.map(cell => W.whole(cell)),
  })

  if given is some((bird, genotype)) {
    cells = @candidates[bird].map(candidate => W.whole(if candidate == genotype { 1 } else { 0 }))
    tables[bird] =
      weights.merge(tables[bird], Table { scope: [bird], cells }, tables[bird].scope, @counts)
  }

  for merge in @order.merges {
    scope = @order.scopes[merge.merged]
    tables.push(weights.merge(tables[merge.left], tables[merge.right], scope, @counts))
  }

  complements = @complements(tables)
  List.filled_by(@candidates.size, bird => {
    sums = weights.merge(complements[bird], tables[bird], [bird], @counts).cells
    outcomes =
      List.filled_by(sums.size, i => Outcome { genotype: @candidates[bird][i], weight: sums[i] })
    outcomes.filter(outcome => outcome.weight.is_positive())
  })
}

// Going back through the merges gives each bird's table its complement: all the other birds'
// tables, merged. So one pass each way serves every bird.
fn Network.complements<W: Weight>(self, tables: [Table<W>]) -> List<Table<W>> {
  var complements = List.filled(tables.size, weights.one<W>())
  for _, merge in reverse @order.merges {
    above = replace(edit complements[merge.merged], weights.one<W>())
    for (side, other) in [(merge.left, merge.right), (merge.right, merge.left)] {
      complements[side] = weights.merge(above, tables[other], @order.scopes[side], @counts)
    }
  }

  complements
}
