// A slow, plain model of the spec, which shares no logic with the program. It lists every way that
// each copy of the gene could have been handed down. One copy in ten from outside is the color.
import ./genetics { Inheritance }
import ./records { Bird }

// A female with a sex-linked color has a `gap` where a male has his mother's copy.
pub type Allele = plain | color | gap
pub data Alleles { paternal: Allele, maternal: Allele }

// One way that things could be, and its relative chance.
pub data History { birds: List<Alleles>, weight: Int }

pub fn Alleles.carries(self) -> Bool { @paternal is :color or @maternal is :color }
pub fn Alleles.shows(self) -> Bool { @paternal is not :plain and @maternal is not :plain }

// Parents have to come before their chicks.
pub fn histories(inheritance: Inheritance, birds: [Bird]) -> List<History> {
  var so_far: List<History> = [History { birds: [], weight: 1 }]
  for bird in birds {
    so_far = so_far.flat_map(history => hatch(inheritance, history, bird))
  }

  so_far
}

// Returns each way that the history could go on to give this bird.
pub fn hatch(inheritance: Inheritance, history: History, bird: Bird) -> List<History> {
  is_sex_linked = inheritance is :sex_linked
  var longer = List<History>()
  for (paternal, father_weight) in handed_down(history, bird.father, false) {
    for (maternal, mother_weight) in handed_down(history, bird.mother, is_sex_linked) {
      chick = Alleles { paternal, maternal }
      if bird.looks is some(looks) and chick.shows() != (looks is :colored) { continue }
      if is_sex_linked and bird.sex is some(sex) and (maternal is :gap) != (sex is :female) {
        continue
      }

      weight = history.weight * father_weight * mother_weight
      longer.push(History { birds: history.birds + [chick], weight })
    }
  }

  longer
}

fn handed_down(history: History, parent: Size?, has_gap: Bool) -> List<(Allele, Int)> {
  if parent is some(at) {
    return [(history.birds[at].paternal, 1), (history.birds[at].maternal, 1)]
  }

  if has_gap { [(:plain, 9), (:color, 1), (:gap, 10)] } else { [(:plain, 9), (:color, 1)] }
}
