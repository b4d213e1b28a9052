// Helpers that the tests of several modules share.
import random
import ./family { Family }
import ./genetics { Gene, Inheritance, Looks, Sex }
import ./market { Offer }
import ./model { Allele, Alleles }
import ./pairings { RankBy, Wishes }
import ./records { Bird, Records }
import ./share { Share }
import ./worth { Worth }

// Each row is "name,sex,looks,father,mother", and rows are separated by spaces.
pub fn records_of(rows: Str) -> Records {
  text = "name,sex,looks,father,mother\n{rows.replace(" ", "\n")}"
  records.parse(text) catch e { panic("line {e.line} of the sample is wrong") }
}

pub fn birds_of(rows: Str) -> List<Bird> { records_of(rows).birds }

// The rows are taken to be one family.
pub fn family_of(rows: Str) -> Family {
  birds = birds_of(rows)
  Family.of(birds, List.filled_by(birds.size, row => Size(row)))
}

pub fn names(birds: [Bird]) -> Text { birds.map(bird => bird.name).join(" ") }

pub fn one_in_ten(inheritance: Inheritance) -> Gene {
  Gene { inheritance, frequency: Share { numerator: 1, denominator: 10 } }
}

// A limit on relatedness, in eighths.
pub type Eighths = Int where 0 <= it <= 6

pub fn wish(eighths: Eighths, rank_by: RankBy = :reveals) -> Wishes {
  Wishes { max_related: Share { numerator: eighths, denominator: 8 }, rank_by }
}

// It's as likely to have few digits as many, and may be as near to 0 or 1 as the keeper can type.
pub fn random_gene(seed: u64, inheritance: Inheritance) -> Gene {
  var rng = random.new(~seed)
  most = Int(10).pow(rng.between(1, 9))
  denominator = [rng.between(2, most), most][rng.below(2)]
  numerator = [1, rng.between(1, denominator - 1), denominator - 1][rng.below(3)]
  Gene { inheritance, frequency: Share { numerator, denominator } }
}

// Parents come first. They're drawn from the earlier birds, so inbreeding is common. Some birds
// lack a parent, a sex or looks, and some of these flocks are impossible.
pub fn random_birds(seed: u64, count: Size) -> List<Bird> {
  var rng = random.new(seed), birds = List<Bird>(), males = List<Size>(), females = List<Size>()
  all_looks: List<Looks?> = [:ordinary, :ordinary, :ordinary, :colored, none, none]
  for position in 0..count {
    var bird = Bird { name: "b{position}", line: position + 2, looks: all_looks[rng.below(6)] }
    if rng.below(4) > 0 { bird.father = rng.choice(males) }
    if rng.below(4) > 0 { bird.mother = rng.choice(females) }
    bird.breed = match rng.below(8) {
      0 => :no
      1 | 2 => none
      else => :yes
    }

    if rng.below(6) > 0 {
      bird.sex = if rng.below(2) == 0 { :male } else { :female }
    }

    if bird.sex == :male { males.push(position) }
    if bird.sex == :female { females.push(position) }
    birds.push(bird)
  }

  birds
}

// The same flock, with about half of its sexes left blank, even those of parents.
pub fn half_sexed(seed: u64, birds: [Bird]) -> List<Bird> {
  var rng = random.new(seed +% 1)
  birds.map(bird => Bird { ..bird, sex: if rng.below(2) == 0 { bird.sex } else { none } })
}

// The names of a few of the birds, which may repeat.
pub fn random_doubts(seed: u64, birds: [Bird]) -> List<Text> {
  var rng = random.new(seed +% 2)
  List.filled_by(rng.between(1, 3), _ => copy birds[rng.below(birds.size)].name)
}

// The same flock, with its rows in another order.
pub fn shuffled(seed: u64, birds: [Bird]) -> List<Bird> {
  var order = List.filled_by(birds.size, position => Size(position)), rng = random.new(seed)
  rng.shuffle(edit order)
  moved = List.filled_by(birds.size, was => Size(order.find(was) else panic("it's a shuffle")))
  List.filled_by(birds.size, position => Bird {
    ..birds[order[position]],
    line: position + 2,
    father: birds[order[position]].father.map(was => moved[was]),
    mother: birds[order[position]].mother.map(was => moved[was]),
  })
}

// A flock as a keeper would breed it. Each chick is from two cocks and two hens, or now and then
// from a parent that isn't recorded, and one in `kept_one_in` then takes the place of one of those
// four. The gene is really handed down, so the records are possible. Most looks are recorded.
pub fn bred_birds(
  seed: u64,
  inheritance: Inheritance,
  count: Size,
  kept_one_in: Int = 3,
) -> List<Bird> {
  var rng = random.new(seed), birds = List<Bird>(), truth = List<Alleles>()
  var breeders: [[Size?; 2]; 2] = [[none; 2]; 2]
  for position in 0..count {
    sex = Sex.all[if position < 4 { position % 2 } else { rng.below(2) }]
    var bird = Bird { name: "b{position}", line: position + 2 }
    if rng.below(10) > 0 { bird.father = breeders[Int(Sex.male)][rng.below(2)] }
    if rng.below(10) > 0 { bird.mother = breeders[Int(Sex.female)][rng.below(2)] }

    // A sex-linked mother gives a son her one copy, which is her father's.
    paternal = random_copy(edit rng, bird.father.map(at => truth[at]))
    maternal = if inheritance is :sex_linked and sex is :female {
      Allele.gap
    } else {
      random_copy(edit rng, bird.mother.map(at => truth[at]))
    }

    truth.push(Alleles { paternal, maternal })
    if rng.below(5) > 0 {
      bird.looks = if truth[position].shows() { :colored } else { :ordinary }
    }

    is_kept = position < 4 or rng.below(kept_one_in) == 0
    if is_kept or rng.below(2) == 0 { bird.sex = sex }
    if is_kept {
      breeders[Int(sex)][if position < 4 { position / 2 } else { rng.below(2) }] = position
    }

    birds.push(bird)
  }

  birds
}

fn random_copy(edit rng: random.Rng, parent: Alleles?) -> Allele {
  known = parent else return if rng.below(3) == 0 { :color } else { :plain }
  if known.maternal is :gap or rng.below(2) == 0 { known.paternal } else { known.maternal }
}

// An offer that has nothing to break a tie with.
pub fn plain_offer(cock: Size, hen: Size, first: Int) -> Offer {
  Offer { cock, hen, worth: Worth { first } }
}

// Some of the pairs of up to five cocks and five hens, in any order. A measure often has only a
// few values, so that plans tie. A pair may be worth nothing, or less.
pub fn random_offers(seed: u64) -> List<Offer> {
  var rng = random.new(seed), offers = List<Offer>()
  (cocks, hens, in_four) = (rng.between(2, 5), rng.between(2, 5), rng.between(2, 4))
  spreads = List.filled_by(3, _ => [1, 1, 2, 3, 4, 1000][rng.below(6)])
  least = rng.below(2)
  for cock in 0..cocks {
    for hen in 0..hens {
      worth = Worth {
        first: least + rng.below(spreads[0]),
        second: rng.below(spreads[1]),
        third: -i128(rng.below(spreads[2])) * (1 << 60),
      }

      if rng.below(4) < in_four {
        offers.push(Offer { cock: 2 * cock + 1, hen: 2 * hen, worth })
      }
    }
  }

  rng.shuffle(edit offers)
  offers
}
