// Rules out the genotypes that a bird can't have, given its looks and its relatives'.
part proofs/deduction

import ./family
import ./genetics { Gene, Genotype, Sex }
import ./records { Bird }
import ./stories { Allele, Life, Story }

// The genotypes that one bird may still have.
pub type Candidates = List<Genotype>

// Whether giving each bird its genotype in `truth` would account for all of the records.
spec fn explains(truth: [Genotype], gene: Gene, birds: [Bird]) -> Bool {
  truth.size == birds.size and every i in 0..birds.size {
    gene.allows(truth[i], birds[i].sex, birds[i].looks)
      and gene.weight(
        truth[i],
        true_parent(truth, birds[i].father),
        true_parent(truth, birds[i].mother),
      ) > 0
  }
}

spec fn true_parent(truth: [Genotype], parent: Size?) -> Genotype? {
  if parent is some(at) and at < truth.size { truth[at] } else { none }
}

spec fn includes(candidates: [Candidates], truth: [Genotype]) -> Bool {
  candidates.size == truth.size and every i in 0..truth.size { candidates[i].has(truth[i]) }
}

// Each bird has a candidate for each sex that it could really be.
pub spec fn fit_every_sex(candidates: [Candidates], gene: Gene, birds: [Bird]) -> Bool {
  every story: Story {
    if story.accounts_for_all(gene.inheritance, birds) { fit_sexes(candidates, gene, story, birds) }
  }
}

pub spec fn fit_sexes(candidates: [Candidates], gene: Gene, story: Story, birds: [Bird]) -> Bool {
  every at in 0..birds.size {
    candidates.get(at) is some(genotypes)
      and story.lives.get(at) is some(life)
      and any genotype in genotypes { gene.allows(genotype, life.sex, none) }
  }
}

// The candidate that leaves the most open for a bird's relatives. A carrier can pass on either
// copy, and no looks can show that a bird with two copies is clear, so nothing ever calls for
// `clear`.
spec fn safest(candidates: [Genotype]) -> Genotype {
  if candidates.has(:carrier) { return :carrier }
  if candidates.has(:clear_hen) { return :clear_hen }
  if candidates.has(:colored_hen) { :colored_hen } else { :colored }
}

spec fn safest_parent(candidates: [Candidates], parent: Size?) -> Genotype? {
  if parent is some(at) and at < candidates.size { safest(candidates[at]) } else { none }
}

// Each candidate fits the bird's own record, and a bird that may be clear may be a carrier.
spec fn suits(gene: Gene, candidates: [Genotype], bird: Bird) -> Bool {
  (every genotype in candidates { gene.allows(genotype, bird.sex, bird.looks) })
    and (candidates.has(:carrier) or not candidates.has(:clear))
}

spec fn all_suit(gene: Gene, candidates: [Candidates], birds: [Bird]) -> Bool {
  candidates.size == birds.size
    and every i in 0..birds.size { suits(gene, candidates[i], birds[i]) }
}

// The chick's safest candidate could come from those of its parents.
spec fn is_settled(gene: Gene, candidates: [Candidates], chick: Int, bird: Bird) -> Bool {
  0 <= chick < candidates.size
    and candidates[chick].has(safest(candidates[chick]))
    and gene.weight(
      safest(candidates[chick]),
      safest_parent(candidates, bird.father),
      safest_parent(candidates, bird.mother),
    ) > 0
}

spec fn count(candidates: [Candidates]) -> Int { candidates.sum(each_bird => each_bird.size) }

// Returns each bird's candidates, or none if the records are impossible.
//
// It only looks at one chick and its parents at a time, but that finds every contradiction, even in
// an inbred family. If it finds none, then each bird's safest candidate explains the records.
pub fn deduce(gene: Gene, birds: [Bird]) -> List<Candidates>? {
  // Impossible records are always found, and no others are called impossible.
  claim if family.is_in_order(birds) {
    (result is not none) == stories.is_possible(gene.inheritance, birds)
  } by {
    if result is some(found) {
      genotypes_give_a_story(found.map(each_bird => safest(each_bird)), gene, birds)
    } else {
      prove every story: Story { not story.accounts_for_all(gene.inheritance, birds) } by {
        story_gives_genotypes(story, gene, birds)
      }
    }
  }

  // Nothing that could be true of a bird is ruled out.
  claim every truth: [Genotype] {
    if explains(truth, gene, birds) { result is some(found) and includes(found, truth) }
  }

  claim if family.is_in_order(birds) and result is some(found) {
    fit_every_sex(found, gene, birds)
  } by {
    prove every story: Story {
      if result is some(found) and story.accounts_for_all(gene.inheritance, birds) {
        fit_sexes(found, gene, story, birds)
      }
    } by {
      story_gives_genotypes(story, gene, birds)
    }
  }

  claim terminates

  var candidates = birds.map(bird => {
    Genotype.all.filter(genotype => gene.allows(genotype, bird.sex, bird.looks))
  })

  loop {
    decreases count(candidates)
    invariant every truth: [Genotype] {
      if explains(truth, gene, birds) { includes(candidates, truth) }
    }

    invariant if family.is_in_order(birds) { all_suit(gene, candidates, birds) }

    remaining = candidates.sum(each_bird => each_bird.size)
    for chick in 0..birds.size {
      invariant count(candidates) <= remaining
      invariant if family.is_in_order(birds) and count(candidates) == remaining {
        every i in 0..chick { is_settled(gene, candidates, i, birds[i]) }
      }

      narrow(gene, edit candidates, birds, chick)
      if candidates[chick].is_empty() { return none }
    }

    if candidates.sum(each_bird => each_bird.size) == remaining { return candidates }
  }
}

// Keeps only the genotypes of a chick and its parents that can go together.
fn narrow(gene: Gene, edit candidates: List<Candidates>, birds: [Bird], chick: Size) {
  require chick < birds.size
  claim every truth: [Genotype] {
    if includes(old candidates, truth) and explains(truth, gene, birds) {
      includes(candidates, truth)
    }
  }

  claim count(candidates) <= count(old candidates)
  claim if count(candidates) == count(old candidates) { candidates == old candidates }
  claim if family.is_in_order(birds) and all_suit(gene, old candidates, birds) {
    all_suit(gene, candidates, birds)
      and (candidates != old candidates
        or candidates[chick].is_empty()
        or is_settled(gene, candidates, chick, birds[chick]))
  }

  bird = birds[chick]
  fathers = parent_candidates(candidates, bird.father)
  mothers = parent_candidates(candidates, bird.mother)
  chicks = possible_chicks(gene, candidates[chick], fathers, mothers)
  proof settled_if_stable(gene, candidates, birds, chick, fathers, mothers)
  spec before = candidates
  spec was_suited = family.is_in_order(birds) and all_suit(gene, candidates, birds)
  prove every truth: [Genotype] {
    if includes(before, truth) and explains(truth, gene, birds) {
      fathers.has(true_parent(truth, bird.father))
        and mothers.has(true_parent(truth, bird.mother))
        and chicks.has(truth[chick])
    }
  }

  prove if was_suited { not fathers.has(:clear_hen) }
  prove if was_suited { suits(gene, chicks, bird) }
  if bird.father is some(at) {
    keep_parents(gene, edit candidates[at], :male, chicks, mothers)
  }

  prove every truth: [Genotype] {
    if includes(before, truth) and explains(truth, gene, birds) { includes(candidates, truth) }
  }

  prove if was_suited { all_suit(gene, candidates, birds) }
  if bird.mother is some(at) {
    keep_parents(gene, edit candidates[at], :female, chicks, fathers)
  }

  prove if was_suited { all_suit(gene, candidates, birds) }
  candidates[chick] = chicks
}

// The genotypes among `chicks` that one of these fathers could have by one of these mothers.
fn possible_chicks(
  gene: Gene,
  chicks: [Genotype],
  fathers: [Genotype?],
  mothers: [Genotype?],
) -> Candidates {
  claim result.size < chicks.size or result == chicks
  claim every chick: Genotype {
    result.has(chick)
      == (chicks.has(chick) and any father in fathers {
        any mother in mothers { gene.weight(chick, father, mother) > 0 }
      })
  }

  claim if result.has(:clear)
      and chicks.has(:carrier)
      and not fathers.has(:clear_hen)
      and (fathers.has(:carrier) or not fathers.has(:clear)) {
    result.has(:carrier)
  }

  chicks.filter(chick => {
    fathers.any(father => mothers.any(mother => gene.weight(chick, father, mother) > 0))
  })
}

spec fn could_have(
  gene: Gene,
  parent: Genotype,
  sex: Sex,
  chick: Genotype,
  mate: Genotype?,
) -> Bool {
  match sex {
    :male => gene.weight(chick, parent, mate) > 0
    :female => gene.weight(chick, mate, parent) > 0
  }
}

// Keeps the genotypes with which a parent could have had one of these chicks by one of these mates.
fn keep_parents(
  gene: Gene,
  edit parents: Candidates,
  sex: Sex,
  chicks: [Genotype],
  mates: [Genotype?],
) {
  claim parents.size < old parents.size or parents == old parents
  claim every parent: Genotype {
    parents.has(parent)
      == ((old parents).has(parent) and any chick in chicks {
        any mate in mates { could_have(gene, parent, sex, chick, mate) }
      })
  }

  claim if parents.has(:clear) and (old parents).has(:carrier) { parents.has(:carrier) }

  parents.retain(parent => chicks.any(chick => mates.any(mate => match sex {
    :male => gene.weight(chick, parent, mate) > 0
    :female => gene.weight(chick, mate, parent) > 0
  })))
}

spec fn is_candidate(genotype: Genotype?, candidates: [Candidates], parent: Size?) -> Bool {
  at = parent else return genotype is none
  genotype is some(known) and at < candidates.size and candidates[at].has(known)
}

// A parent that isn't recorded has the one candidate none.
pub fn parent_candidates(candidates: [Candidates], parent: Size?) -> List<Genotype?> {
  claim every genotype: Genotype? {
    result.has(genotype) == is_candidate(genotype, candidates, parent)
  }

  if parent is some(at) { candidates[at].map(genotype => some(genotype)) } else { [none] }
}
