// Each bird's exact chance of having the gene, and the chances of a pair's genotypes.
import big { Nat }
import parallel
import ./chance { Chance }
import ./clutch { Couple }
import ./deduction { Candidates }
import ./estimate { Estimate }
import ./family { Family }
import ./genetics { Gene, Genotype }
import ./network { Network, Outcome }

pub type Odds {
  outcomes: List<List<Outcome<Nat>>>,    // for each bird
  chances: List<List<(Genotype, F64)>>,  // the same, as shares of the total
  total: Nat,
  sums: Network,
}

// `candidates` has to come from `deduction.deduce`, so the records are known to be possible.
pub fn Odds.of(gene: Gene, family: Family, candidates: [Candidates], max_cases: Int) -> Odds {
  sums = Network.of(gene, family, candidates, max_cases)
  outcomes = sums.outcomes<Nat>()
  total = total_weight(outcomes[0])
  chances = outcomes.map(of_bird => of_bird.map(outcome => {
    (outcome.genotype, Chance { favorable: outcome.weight, total: copy total }.to_float())
  }))

  Odds { outcomes, chances, total, sums }
}

// The chance that the bird has at least one copy of the color gene, whether or not it shows.
pub fn Odds.carrying(self, bird: Size) -> Chance {
  with_gene = @outcomes[bird].filter(outcome => outcome.genotype.has_gene())
  Chance { favorable: total_weight(with_gene), total: @total }
}

// The genotypes that the bird has in any inheritance that fits the records, however unlikely.
pub fn Odds.genotypes(self, bird: Size) -> List<Genotype> {
  @outcomes[bird].map(outcome => outcome.genotype)
}

fn total_weight(outcomes: [Outcome<Nat>]) -> Nat {
  chance.sum(outcomes.map(outcome => outcome.weight))
}

// One bird's odds together with those of each bird in its family. Relatives' genes go together, and
// so do those of two birds that have had chicks, so their own chances can't just be multiplied.
pub type JointOdds { by_father: List<(Genotype, List<List<Outcome<Estimate>>>)>, total: Estimate }

pub fn Odds.jointly(self, father: Size) -> JointOdds {
  by_father = parallel.map(@outcomes[father], his => {
    (his.genotype, @sums.outcomes<Estimate>((father, his.genotype)))
  })

  var total = Estimate.from_u64(0)
  for (_, outcomes) in by_father { total = total.add(outcomes[father][0].weight) }
  JointOdds { by_father, total }
}

pub fn JointOdds.couples(self, mother: Size) -> List<Couple> {
  @by_father.flat_map(((father, outcomes)) => outcomes[mother].map(outcome => {
    Couple { father, mother: outcome.genotype, chance: outcome.weight.share_of(@total) }
  }))
}

// For a father and a mother from different families, whose genes are independent.
pub fn independent_couples(
  fathers: Odds,
  father: Size,
  mothers: Odds,
  mother: Size,
) -> List<Couple> {
  fathers.chances[father].flat_map(((cock, cock_chance)) => {
    mothers.chances[mother].map(((hen, hen_chance)) => {
      Couple { father: cock, mother: hen, chance: cock_chance * hen_chance }
    })
  })
}
