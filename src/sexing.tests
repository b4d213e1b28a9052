import ./genetics { Inheritance }
import ./model
import ./samples { bred_birds, family_of, half_sexed, one_in_ten, random_birds, random_gene }

// Returns none if the records are impossible.
fn told(gene: Gene, members: Family) -> List<Bird>? {
  candidates = try deduction.deduce(gene, members.birds)
  with_sexes_told(gene, members, candidates, Odds.of(gene, members, candidates, 1_000_000)).birds
}

// The sex of the bird called X.
fn sex_of_x(rows: Str, inheritance: Inheritance = :sex_linked) -> Sex? {
  birds = told(one_in_ten(inheritance), family_of(rows)) else panic("the records are possible")
  (birds.first_where(bird => bird.name == "X") else panic("there's no X")).sex
}

test "a colored chick of an ordinary mother is a hen" {
  expect sex_of_x("M,,ordinary,, X,,colored,,M") == :female
  expect sex_of_x("M,,ordinary,, X,,colored,,M", :recessive) is none
  expect sex_of_x("M,,{each("colored", "")},, X,,colored,,M") is none
}

test "an ordinary chick of a colored father is a cock" {
  expect sex_of_x("F,,colored,, X,,ordinary,F,") == :male
  expect sex_of_x("F,,colored,, X,,ordinary,F,", :recessive) is none
  expect sex_of_x("F,,{each("ordinary", "")},, X,,ordinary,F,") is none
}

test "a bird that nobody saw, or that has no relatives, could be either" {
  expect sex_of_x(each("F,,colored,, M,,ordinary,, X,,,F,M", "X,,colored,,", "X,,ordinary,,"))
    is none
}

// If M were colored, so would her son S be, and their chick C couldn't be ordinary. No one chick
// and its parents show that.
test "an inbred chick can show that a mother is ordinary" {
  rows = "F,,colored,, M,,,, S,,,F,M X,,colored,F,M"
  expect sex_of_x(rows) is none
  expect sex_of_x("{rows} C,,ordinary,S,M") == :female
}

// X can be a hen only if its father has an ordinary copy. Each colored daughter halves the odds of
// that, to far less than a float can hold.
test "a bird that could be either has no sex, however likely one is" {
  daughters = List.filled_by(1100, i => "D{i},f,colored,F,").join(" ")
  expect sex_of_x("F,,,, X,,ordinary,F, {daughters}") is none
}

fn expect_model_sexes(gene: Gene, birds: [Bird]) {
  found = told(gene, Family { birds: model.with_roles(birds) }) else return
  expect found == model.with_certain_sexes(gene, birds)
}

test "the sexes are the model's, at any frequency" (seed: u64, inheritance: Inheritance) {
  gene = random_gene(seed, inheritance)
  expect_model_sexes(gene, half_sexed(seed, random_birds(seed, 9)))
}

test "the sexes are the model's in an inbred flock whose parents nobody saw" (seed: u64) {
  var birds = half_sexed(seed, bred_birds(seed, :sex_linked, 20))
  for parent in birds.flat_map(bird => bird.parents()) { birds[parent].looks = none }
  expect_model_sexes(random_gene(seed, :sex_linked), birds)
}
