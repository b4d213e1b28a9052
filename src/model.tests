// A slow, plain model of the spec, which shares no logic with the program. It lists every way that
// each copy of the gene could have been handed down. One copy in ten from outside is the color.
import ./genetics { Inheritance }
import ./records { Bird }

// A female with a sex-linked color has a `gap` where a male has his mother's copy.
pub type Allele = plain | color | gap
pub data Alleles { paternal: Allele, maternal: Allele }

// One way that things could be, and its relative chance.
pub data History { birds: List<Alleles>, weight: Int }

pub fn Alleles.carries(self) -> Bool { @paternal is :color or @maternal is :color }
pub fn Alleles.shows(self) -> Bool { @paternal is not :plain and @maternal is not :plain }

// Parents have to come before their chicks.
pub fn histories(inheritance: Inheritance, birds: [Bird]) -> List<History> {
  var so_far: List<History> = [History { birds: [], weight: 1 }]
  for bird in birds {
    so_far = so_far.flat_map(history => hatch(inheritance, history, bird))
  }

  so_far
}

// Returns each way that the history could go on to give this bird.
pub fn hatch(inheritance: Inheritance, history: History, bird: Bird) -> List<History> {
  is_sex_linked = inheritance is :sex_linked
  var longer = List<History>()
  for (paternal, father_weight) in handed_down(history, bird.father, false) {
    for (maternal, mother_weight) in handed_down(history, bird.mother, is_sex_linked) {
      chick = Alleles { paternal, maternal }
      if bird.looks is some(looks) and chick.shows() != (looks is :colored) { continue }
      if is_sex_linked and bird.sex is some(sex) and (maternal is :gap) != (sex is :female) {
        continue
      }

      weight = history.weight * father_weight * mother_weight
      longer.push(History { birds: history.birds + [chick], weight })
    }
  }

  longer
}

fn handed_down(history: History, parent: Size?, has_gap: Bool) -> List<(Allele, Int)> {
  if parent is some(at) {
    return [(history.birds[at].paternal, 1), (history.birds[at].maternal, 1)]
  }

  if has_gap { [(:plain, 9), (:color, 1), (:gap, 10)] } else { [(:plain, 9), (:color, 1)] }
}

// What a clutch from this pair would tell about the whole flock, in bits, and its chance of proving
// a doubtful parent's status. It tries every order of colored and ordinary chicks.
pub fn clutch_value(
  inheritance: Inheritance,
  all: [History],
  male: Size,
  female: Size,
  chicks: Int,
) -> (F64, F64) {
  total = F64(all.sum(history => history.weight))
  colored_chick = Bird { name: "", line: 0, looks: :colored, father: male, mother: female }
  rates = all.map(history => F64(hatch(inheritance, history, colored_chick).size) / 4.0)
  before = all.map(history => F64(history.weight) / total)
  var bits = entropy(before), settles = 0.0
  for seen in 0..(1 << chicks) {
    var after = copy before
    for i, rate in rates {
      for chick in 0..chicks {
        after[i] *= if ((seen >> chick) & 1) == 1 { rate } else { 1.0 - rate }
      }
    }

    chance = after.sum()
    if chance == 0.0 { continue }
    bits -= chance * entropy(after.map(part => part / chance))
    if [male, female].any(
      bird => is_in_doubt(all, before, bird) and not is_in_doubt(all, after, bird)
    ) {
      settles += chance
    }
  }

  (bits, settles)
}

fn entropy(chances: [F64]) -> F64 {
  chances.filter(chance => chance > 0.0).sum(chance => -chance * chance.log2())
}

fn is_in_doubt(all: [History], chances: [F64], bird: Size) -> Bool {
  var answers = Set<Bool>()
  for i, history in all {
    if chances[i] > 0.0 { _ = answers.add(history.birds[bird].carries()) }
  }

  answers.size == 2
}
