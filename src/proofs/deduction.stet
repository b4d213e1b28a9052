// Why the search through looks agrees with what could really have happened.
part of deduction

// Once nothing more can be ruled out of a chick or its mother, its safest candidate can come from
// those of its parents.
proof fn settled_if_stable(
  gene: Gene,
  candidates: [Candidates],
  birds: [Bird],
  chick: Size,
  fathers: [Genotype?],
  mothers: [Genotype?],
) {
  require chick < birds.size, chick < candidates.size
  require every father: Genotype? {
    fathers.has(father) == is_candidate(father, candidates, birds[chick].father)
  }

  require every mother: Genotype? {
    mothers.has(mother) == is_candidate(mother, candidates, birds[chick].mother)
  }

  spec chicks = candidates[chick]
  spec is_stable = family.is_in_order(birds)
    and all_suit(gene, candidates, birds)
    and not chicks.is_empty()
    and (every genotype in chicks {
      any father in fathers {
        any mother in mothers { gene.weight(genotype, father, mother) > 0 }
      }
    })
    and every mother in mothers {
      mother is none or any genotype in chicks {
        any father in fathers { gene.weight(genotype, father, mother) > 0 }
      }
    }

  claim if is_stable { is_settled(gene, candidates, chick, birds[chick]) }

  if is_stable {
    cock = safest_parent(candidates, birds[chick].father)
    hen = safest_parent(candidates, birds[chick].mother)
    prove not fathers.has(:clear_hen) and not fathers.has(:colored_hen)
    prove mothers.has(hen)
    prove gene.weight(safest(chicks), cock, hen) > 0
  }
}

spec fn genotype_of(life: Life) -> Genotype {
  match (life.paternal, life.maternal) {
    (:color, :gap) => :colored_hen
    (_, :gap) => :clear_hen
    (:plain, :plain) => :clear
    (:color, :color) => :colored
    else => :carrier
  }
}

// The program's rules allow every bird and every chick that could occur.
proof fn story_gives_genotypes(story: Story, gene: Gene, birds: [Bird]) {
  require family.is_in_order(birds)
  claim if story.accounts_for_all(gene.inheritance, birds) {
    story.lives.size >= birds.size
      and explains(story.lives[..birds.size].map(life => genotype_of(life)), gene, birds)
  }
}

// A carrier has the color from its father if it could have.
spec fn life_of(truth: [Genotype], birds: [Bird], row: Int) -> Life {
  genotype = truth.get(row) else Genotype.clear
  bird = birds.get(row)
    else return Life { hatched: row, sex: :male, paternal: :plain, maternal: :plain }
  father = true_parent(truth, bird.father) else Genotype.carrier
  mother = true_parent(truth, bird.mother) else Genotype.carrier
  (paternal, maternal): (Allele, Allele) = match genotype {
    :clear => (:plain, :plain)
    :carrier if father.color_copies > 0 and mother.ordinary_copies > 0 => (:color, :plain)
    :carrier => (:plain, :color)
    :colored => (:color, :color)
    :clear_hen => (:plain, :gap)
    :colored_hen => (:color, :gap)
  }

  Life {
    hatched: row,
    sex: bird.sex else (if maternal is :gap { :female } else { :male }),
    paternal,
    maternal,
  }
}

// And they allow nothing else.
proof fn genotypes_give_a_story(truth: [Genotype], gene: Gene, birds: [Bird]) {
  require family.is_in_order(birds), explains(truth, gene, birds)
  claim stories.is_possible(gene.inheritance, birds)

  story = Story { lives: range_list(0, birds.size).map(row => life_of(truth, birds, row)) }
  prove every row in 0..birds.size { story.accounts_for(gene.inheritance, birds, row) } by {
    prove family.has_earlier_parents(birds, row)
  }

  prove story.accounts_for_all(gene.inheritance, birds)
}
