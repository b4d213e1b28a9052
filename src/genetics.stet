// How one color gene passes from two parents to a chick.
import ./share { Share }

pub type Inheritance = recessive | sex_linked
pub type Sex = male | female
pub type Looks = ordinary | colored

// `frequency` is the share of copies that are the color gene, in birds from outside the records.
// It's never 0 or 1, so what is possible doesn't depend on it.
pub data Gene { inheritance: Inheritance, frequency: Share }
  where 0 < frequency.numerator < frequency.denominator

type Copies = Int where 0 <= it <= 2

// The last two are for a female when the color is sex-linked.
pub table Genotype | ordinary_copies: Copies | color_copies: Copies {
  clear            | 2                       | 0
  carrier          | 1                       | 1
  colored          | 0                       | 2
  clear_hen        | 1                       | 0
  colored_hen      | 0                       | 1
}

pub fn Genotype.copies(self) -> Int { @ordinary_copies + @color_copies }
pub fn Genotype.has_gene(self) -> Bool { @color_copies > 0 }

// One ordinary copy is enough to hide the color.
pub fn Genotype.looks(self) -> Looks {
  if @ordinary_copies > 0 { :ordinary } else { :colored }
}

// Whether a bird of this sex and these looks could have the genotype. None means not recorded.
pub fn Gene.allows(self, genotype: Genotype, sex: Sex?, looks: Looks?) -> Bool {
  // For a sex-linked color, males have two copies and females one, which nothing can hide.
  claim if result and (@inheritance is :recessive or sex == :male) { genotype.copies() == 2 }
  claim if result and @inheritance is :sex_linked and sex == :female {
    genotype.copies() == 1 and (looks is none or genotype.has_gene() == (looks == :colored))
  }

  fits_sex = match @inheritance {
    :recessive => genotype.copies() == 2
    :sex_linked => sex is none or (sex == :female) == (genotype.copies() == 1)
  }

  fits_sex and (looks is none or looks == genotype.looks())
}

// The relative chances of what a parent passes on. A sex-linked mother gives a daughter no copy.
data Gametes { ordinary: share.Term, color: share.Term, no_copy: share.Term }

fn Gene.gametes(self, parent: Genotype?, sex: Sex) -> Gametes {
  if parent is some(known) {
    return Gametes {
      ordinary: known.ordinary_copies,
      color: known.color_copies,
      no_copy: 2 - known.copies(),
    }
  }

  Gametes {
    ordinary: @frequency.denominator - @frequency.numerator,
    color: @frequency.numerator,
    no_copy: if @inheritance is :sex_linked and sex is :female {
      @frequency.denominator
    } else {
      0
    },
  }
}

// The relative chance that these parents have a chick of this genotype. A parent that is none
// is a bird from outside the records.
pub fn Gene.weight(self, chick: Genotype, father: Genotype?, mother: Genotype?) -> Int {
  claim result >= 0

  // A chick with one copy has its father's.
  claim if result > 0 and chick.copies() == 1 and father is some(cock) {
    if chick.has_gene() { cock.color_copies > 0 } else { cock.ordinary_copies > 0 }
  }

  // The gene never comes from nowhere.
  claim if result > 0 and father is some(cock) and mother is some(hen) {
    chick.color_copies <= min(cock.color_copies, 1) + min(hen.color_copies, 1)
  }

  sperm = @gametes(father, :male)
  egg = @gametes(mother, :female)
  match chick {
    :clear => sperm.ordinary * egg.ordinary
    :carrier => sperm.ordinary * egg.color + sperm.color * egg.ordinary
    :colored => sperm.color * egg.color
    :clear_hen => sperm.ordinary * egg.no_copy
    :colored_hen => sperm.color * egg.no_copy
  }
}

// The weights for two recorded parents are quarters. If their total depended on the parents'
// genotypes, just having chicks would count as evidence.
pub proof fn weights_are_quarters(gene: Gene, father: Genotype, mother: Genotype) {
  require father.copies() == 2
  claim gene.weight(:clear, father, mother)
      + gene.weight(:carrier, father, mother)
      + gene.weight(:colored, father, mother)
      + gene.weight(:clear_hen, father, mother)
      + gene.weight(:colored_hen, father, mother)
    == 4
}
