// Tells a bird's sex from the colors in its family. Only a sex-linked color can tell it.
import ./deduction { Candidates }
import ./family { Family }
import ./genetics { Gene, Genotype, Sex }
import ./odds { Odds }
import ./records { Bird }
import ./stories

// Fills in each blank sex that the records leave no doubt of. `candidates` and `odds` are the
// family's own.
pub fn with_sexes_told(
  gene: Gene,
  members: Family,
  candidates: [Candidates],
  odds: Odds,
) -> Family {
  proved require deduction.fit_every_sex(candidates, gene, members.birds)

  // Nothing else changes.
  claim result.rows == members.rows and result.birds.size == members.birds.size
  claim every at, bird in members.birds {
    result.birds[at] == Bird { ..bird, sex: bird.sex else result.birds[at].sex }
  }

  claim every at, bird in result.birds {
    if bird.sex is some(sex) { stories.is_surely(gene.inheritance, members.birds, at, sex) }
  }

  birds = List.filled_by(members.birds.size, at => Bird {
    ..members.birds[at],
    sex: members.birds[at].sex else told_sex(gene, members.birds, at, candidates, odds),
  })

  Family { ..members, birds }
}

// It goes by the sums, since in an inbred family a bird may have a candidate that no inheritance
// gives it. The sums aren't proved, so where they rule out more than the candidates do, that's
// checked.
fn told_sex(gene: Gene, birds: [Bird], at: Size, candidates: [Candidates], odds: Odds) -> Sex? {
  proved require at < birds.size and birds[at].sex is none and family.is_in_order(birds)
  proved require deduction.fit_every_sex(candidates, gene, birds)
  claim if result is some(sex) { stories.is_surely(gene.inheritance, birds, at, sex) }

  sex = try only_sex(gene, odds.genotypes(at))
  if only_sex(gene, candidates[at]) != sex {
    var otherwise = copy birds
    otherwise[at].sex = if sex is :male { :female } else { :male }
    if deduction.deduce(gene, otherwise) is not none { panic("the sums miss no inheritance") }
  }

  sex
}

// The sex of a bird that has one of these genotypes, or none if it could be either.
fn only_sex(gene: Gene, genotypes: [Genotype]) -> Sex? {
  could_be_male = genotypes.any(genotype => gene.allows(genotype, :male, none))
  could_be_female = genotypes.any(genotype => gene.allows(genotype, :female, none))
  if could_be_male == could_be_female { return none }
  if could_be_male { :male } else { :female }
}
