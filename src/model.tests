// A slow, plain model of the spec, which shares no logic with the program. It lists every way that
// each copy of the gene could have been handed down.
import big { Nat }
import ./genetics { Gene, Sex }
import ./records { Bird }

// A female with a sex-linked color has a `gap` where a male has his mother's copy.
pub type Allele = plain | color | gap
pub data Alleles { paternal: Allele, maternal: Allele }

// One way that things could be, and its relative chance. It has each bird's position and copies.
pub data History { birds: List<(Size, Alleles)>, weight: Nat }

fn History.of(self, bird: Size) -> Alleles {
  (@birds.first_where(known => known.0 == bird) else panic("bird {bird} was forgotten")).1
}

pub fn Alleles.carries(self) -> Bool { @paternal is :color or @maternal is :color }
pub fn Alleles.shows(self) -> Bool { @paternal is not :plain and @maternal is not :plain }

// The same birds, with each father a male and each mother a female. None may be recorded otherwise.
pub fn with_roles(take birds: List<Bird>) -> List<Bird> {
  for chick in 0..birds.size {
    if birds[chick].father is some(father) { birds[father].sex = :male }
    if birds[chick].mother is some(mother) { birds[mother].sex = :female }
  }

  birds
}

// The same birds, with the doubted ones' looks, fathers and mothers rubbed out, and marked `no`.
pub fn rubbed_out(take birds: List<Bird>, doubted: [Text]) -> List<Bird> {
  for edit bird in birds {
    if doubted.has(bird.name) {
      bird = Bird { name: bird.name, line: bird.line, sex: bird.sex, breed: :no }
    }
  }

  birds
}

// The flock as it would be if every other bird were a stranger of which nothing is known.
pub fn only(birds: [Bird], chosen: [Size]) -> List<Bird> {
  List.filled_by(birds.size, at => {
    if chosen.has(at) { birds[at] } else { Bird { name: "", line: 0 } }
  })
}

// Whether these rows could all be true, if nothing were known of any other bird.
pub fn could_be_true_alone(gene: Gene, birds: [Bird], rows: [Size]) -> Bool {
  not histories_of(gene, with_roles(only(birds, rows)), []).is_empty()
}

// The bird's sex, if the records would be impossible with the other. Parents have to have theirs.
pub fn certain_sex(gene: Gene, birds: [Bird], bird: Size) -> Sex? {
  if birds[bird].sex is some(sex) { return sex }
  allowed = Sex.all.filter(sex => {
    var supposed = copy birds
    supposed[bird].sex = sex
    not histories_of(gene, supposed, []).is_empty()
  })

  if allowed.size == 1 { allowed[0] } else { none }
}

pub fn with_certain_sexes(gene: Gene, recorded: [Bird]) -> List<Bird> {
  birds = with_roles(recorded)
  List.filled_by(birds.size, at => Bird { ..birds[at], sex: certain_sex(gene, birds, at) })
}

// Parents have to come before their chicks, and have their sexes.
pub fn histories(gene: Gene, birds: [Bird]) -> List<History> {
  var so_far: List<History> = [History { birds: [], weight: Nat.from_u64(1) }]
  for position, bird in birds {
    so_far = so_far.flat_map(history => hatch(gene, history, position, bird))
  }

  so_far
}

// The same, but about the `watched` birds alone. Any other is forgotten after its last chick, and
// histories that are then alike are added up. So a flock can be large, if few breed at a time.
pub fn histories_of(gene: Gene, birds: [Bird], watched: [Size]) -> List<History> {
  var needed_until = List.filled(birds.size, 0)
  for position, bird in birds {
    if bird.father is some(father) { needed_until[father] = position }
    if bird.mother is some(mother) { needed_until[mother] = position }
  }

  var so_far: List<History> = [History { birds: [], weight: Nat.from_u64(1) }]
  for position, bird in birds {
    var sums = Map<List<(Size, Alleles)>, Nat>()
    for history in so_far.flat_map(shorter => hatch(gene, shorter, position, bird)) {
      kept = history.birds.filter(((at, _)) => watched.has(at) or needed_until[at] > position)
      edit sum = sums.get_or_insert(kept, Nat.zero())
      sum = sum.add(history.weight)
    }

    so_far = sums.map((kept, weight) => History { birds: kept, weight })
  }

  so_far
}

// Returns each way that the history could go on to give this bird.
fn hatch(gene: Gene, history: History, position: Size, bird: Bird) -> List<History> {
  is_sex_linked = gene.inheritance is :sex_linked
  var longer = List<History>()
  for (paternal, father_weight) in handed_down(gene, history, bird.father, false) {
    for (maternal, mother_weight) in handed_down(gene, history, bird.mother, is_sex_linked) {
      chick = Alleles { paternal, maternal }
      if bird.looks is some(looks) and chick.shows() != (looks is :colored) { continue }
      if is_sex_linked and bird.sex is some(sex) and (maternal is :gap) != (sex is :female) {
        continue
      }

      weight = history.weight.mul(Nat.from_u64(u64(father_weight * mother_weight)))
      longer.push(History { birds: history.birds + [(position, chick)], weight })
    }
  }

  longer
}

fn handed_down(gene: Gene, history: History, parent: Size?, has_gap: Bool) -> List<(Allele, Int)> {
  if parent is some(at) {
    return [(history.of(at).paternal, 1), (history.of(at).maternal, 1)]
  }

  (color, all) = (gene.frequency.numerator, gene.frequency.denominator)
  var copies: List<(Allele, Int)> = [(:plain, all - color), (:color, color)]
  if has_gap { copies.push((:gap, all)) }
  copies
}

pub fn total_weight(all: [History]) -> Nat {
  var total = Nat.zero()
  for history in all { total = total.add(history.weight) }
  total
}

// The weight of the histories in which the bird has the gene.
pub fn carrying_weight(all: [History], bird: Size) -> Nat {
  total_weight(all.filter(history => history.of(bird).carries()))
}

fn share(part: Nat, total: Nat) -> F64 {
  part.to_integer().divide_to_float(total.to_integer()) else panic("no history fits")
}

// How many of the 4 ways to make a chick of this pair give a colored one.
fn colored_ways(gene: Gene, history: History, male: Size, female: Size) -> Int {
  chick = Bird { name: "", line: 0, looks: :colored, father: male, mother: female }
  hatch(gene, history, 0, chick).size
}

// Whether a colored chick of this pair is likelier in some histories than in others.
pub fn could_reveal(gene: Gene, all: [History], male: Size, female: Size) -> Bool {
  Set.of(all.map(history => colored_ways(gene, history, male, female))).size > 1
}

// `settles` may round to 0 even though the clutch `could_settle` the question.
pub data ClutchValue { bits: F64, settles: F64 = 0.0, could_settle: Bool = false }

// What a clutch from this pair would tell about the birds in the histories, in bits, and its chance
// of proving a doubtful parent's status. It tries every order of colored and ordinary chicks.
pub fn clutch_value(
  gene: Gene,
  all: [History],
  male: Size,
  female: Size,
  chicks: Int,
) -> ClutchValue {
  total = total_weight(all)
  rates = all.map(history => F64(colored_ways(gene, history, male, female)) / 4.0)
  before = all.map(history => share(history.weight, total))
  doubtful = [male, female].filter(bird => is_in_doubt(all, List.filled(all.size, 1.0), bird))
  var value = ClutchValue { bits: entropy(before) }
  for seen in 0..(1 << chicks) {
    var likelihoods = List.filled(all.size, 1.0)
    for i, rate in rates {
      for chick in 0..chicks {
        likelihoods[i] *= if ((seen >> chick) & 1) == 1 { rate } else { 1.0 - rate }
      }
    }

    if likelihoods.sum() == 0.0 { continue }
    after = List.filled_by(all.size, i => before[i] * likelihoods[i])
    chance = after.sum()
    if chance > 0.0 {
      value.bits -= chance * entropy(after.map(part => part / chance))
    }

    if doubtful.any(bird => not is_in_doubt(all, likelihoods, bird)) {
      value.settles += chance
      value.could_settle = true
    }
  }

  value
}

fn entropy(chances: [F64]) -> F64 {
  chances.filter(chance => chance > 0.0).sum(chance => -chance * chance.log2())
}

fn is_in_doubt(all: [History], likelihoods: [F64], bird: Size) -> Bool {
  var answers = Set<Bool>()
  for i, history in all {
    if likelihoods[i] > 0.0 { _ = answers.add(history.of(bird).carries()) }
  }

  answers.size == 2
}

// Wright's formula. Each pair of lines that first meet at a shared ancestor counts for a half for
// each step along them, and for more if that ancestor is inbred. The rows may be in any order.
pub fn relatedness(birds: [Bird], first: Size?, second: Size?) -> F64 {
  var sum = 0.0
  for mine in lines_of_descent(birds, first) {
    for theirs in lines_of_descent(birds, second) {
      if mine[0] != theirs[0] or mine[1..].any(bird => theirs.has(bird)) { continue }
      inbreeding = relatedness(birds, birds[mine[0]].father, birds[mine[0]].mother) / 2.0
      sum += 0.5.powi(mine.size + theirs.size - 2) * (1.0 + inbreeding)
    }
  }

  sum
}

// Each way down to the bird from one of its ancestors, or from itself.
fn lines_of_descent(birds: [Bird], chick: Size?) -> List<List<Size>> {
  at = chick else return []
  above = lines_of_descent(birds, birds[at].father) + lines_of_descent(birds, birds[at].mother)
  var lines = above.map(line => line + [at])
  lines.push([at])
  lines
}

// The birds that are linked to this one through parents and chicks, in the order of the rows.
pub fn linked_rows(birds: [Bird], member: Size) -> List<Size> {
  var linked: List<Size> = [member]
  for _ in birds {
    for position, bird in birds {
      trio = [some(position), bird.father, bird.mother].filter_map(at => at)
      if trio.any(at => linked.has(at)) {
        for at in trio { linked.push_unique(at) }
      }
    }
  }

  linked.sorted()
}

pub fn is_breeding_pair(male: Bird, female: Bird) -> Bool {
  male.sex == :male and female.sex == :female and may_breed(male) and may_breed(female)
}

pub fn may_breed(bird: Bird) -> Bool {
  if bird.looks is none { bird.breed == :yes } else { bird.breed != :no }
}

// The first of the rows that has this bird as a father though it's a hen, or a mother though it's a
// cock.
pub fn chick_against_sex(written: [Bird], parent: Size, sex: Sex?) -> Size? {
  written.find_where(chick => {
    (sex == :female and chick.father == parent) or (sex == :male and chick.mother == parent)
  })
}

// Every way to choose at most `cages` of the pairs with no bird twice, as rising positions.
pub fn every_plan(pairs: [(Size, Size)], cages: Int) -> List<List<Size>> {
  var plans: List<List<Size>> = [[]]
  for position, (male, female) in pairs {
    with_room = plans.filter(plan => {
      plan.size < cages and plan.all(at => pairs[at].0 != male and pairs[at].1 != female)
    })

    plans.append(with_room.map(plan => plan + [position]))
  }

  plans
}

// The plan with the greatest totals, taken in turn, and then with the earliest pair that another
// lacks.
pub fn best_plan(plans: [List<Size>], worths: [(Int, Int, i128)]) -> List<Size> {
  plans.max_by(
    plan => (
      plan.sum(at => worths[at].0),
      plan.sum(at => worths[at].1),
      plan.sum(at => worths[at].2),
      List.filled_by(worths.size, at => plan.has(at)),
    )
  ) else panic("there's a plan")
}
