// Rules out the genotypes that a bird can't have, given its looks and its relatives'.
import ./genetics { Gene, Genotype }
import ./records { Bird }

// The genotypes that one bird may still have.
pub type Candidates = List<Genotype>

// Whether giving each bird its genotype in `truth` would account for all of the records.
spec fn explains(truth: [Genotype], gene: Gene, birds: [Bird]) -> Bool {
  truth.size == birds.size and every i in 0..birds.size {
    gene.allows(truth[i], birds[i].sex, birds[i].looks)
      and gene.weight(
        truth[i],
        true_parent(truth, birds[i].father),
        true_parent(truth, birds[i].mother),
      ) > 0
  }
}

spec fn true_parent(truth: [Genotype], parent: Size?) -> Genotype? {
  if parent is some(at) and at < truth.size { truth[at] } else { none }
}

spec fn includes(candidates: [Candidates], truth: [Genotype]) -> Bool {
  candidates.size == truth.size and every i in 0..truth.size { candidates[i].has(truth[i]) }
}

// Returns each bird's candidates, or none if the records are impossible.
//
// It only looks at one chick and its parents at a time, but that finds every contradiction, even in
// an inbred family. If it finds none, then making each bird a carrier where it may be one, and
// otherwise clear where it may be that, explains the records.
pub fn deduce(gene: Gene, birds: [Bird]) -> List<Candidates>? {
  // Records that could be true are never called impossible, and nothing that could be true of a
  // bird is ruled out.
  claim every truth: [Genotype] {
    if explains(truth, gene, birds) { result is some(found) and includes(found, truth) }
  }

  var candidates = birds.map(bird => {
    Genotype.all.filter(genotype => gene.allows(genotype, bird.sex, bird.looks))
  })

  loop {
    invariant every truth: [Genotype] {
      if explains(truth, gene, birds) { includes(candidates, truth) }
    }

    remaining = candidates.sum(each_bird => each_bird.size)
    for chick, bird in birds {
      narrow(gene, edit candidates, chick, bird)
      if candidates[chick].is_empty() { return none }
    }

    if candidates.sum(each_bird => each_bird.size) == remaining { return candidates }
  }
}

// Keeps only the genotypes of a chick and its parents that can go together.
fn narrow(gene: Gene, edit candidates: List<Candidates>, chick: Size, bird: Bird) {
  claim every truth: [Genotype] {
    if includes(old candidates, truth)
        and chick < truth.size
        and gene.weight(
          truth[chick],
          true_parent(truth, bird.father),
          true_parent(truth, bird.mother),
        ) > 0 {
      includes(candidates, truth)
    }
  }

  fathers = parent_candidates(candidates, bird.father)
  mothers = parent_candidates(candidates, bird.mother)
  chicks = candidates[chick].filter(genotype => {
    fathers.any(father => mothers.any(mother => gene.weight(genotype, father, mother) > 0))
  })

  if bird.father is some(at) {
    candidates[at].retain(father => {
      chicks.any(genotype => mothers.any(mother => gene.weight(genotype, father, mother) > 0))
    })
  }

  if bird.mother is some(at) {
    candidates[at].retain(mother => {
      chicks.any(genotype => fathers.any(father => gene.weight(genotype, father, mother) > 0))
    })
  }

  candidates[chick] = chicks
}

spec fn is_candidate(genotype: Genotype?, candidates: [Candidates], parent: Size?) -> Bool {
  at = parent else return genotype is none
  genotype is some(known) and at < candidates.size and candidates[at].has(known)
}

// A parent that isn't recorded has the one candidate none.
pub fn parent_candidates(candidates: [Candidates], parent: Size?) -> List<Genotype?> {
  claim every genotype: Genotype? {
    if is_candidate(genotype, candidates, parent) { result.has(genotype) }
  }

  if parent is some(at) { candidates[at].map(genotype => some(genotype)) } else { [none] }
}
