import ./genetics { Inheritance }
import ./model
import ./samples { birds_of, bred_birds, half_sexed, names, one_in_ten, random_birds }

fn conflicts(inheritance: Inheritance, rows: Str) -> List<Text> {
  birds = birds_of(rows)
  find_all(one_in_ten(inheritance), birds).map(conflict => names(conflict.map(at => birds[at])))
}

test "each chick that can't be is named, with only the relatives that rule it out" {
  rows = "A,,colored,, B,,colored,, C,,ordinary,A,B D,,colored,A,B E,f,ordinary,A,B"
  expect conflicts(:recessive, rows) == ["A B C", "A B E"]
  expect conflicts(:sex_linked, rows) == ["A B C", "A E"]
}

test "a conflict may pass through a bird that nobody saw" {
  rows = "A,,colored,, B,,ordinary,, C,f,,A,B D,,colored,, E,,ordinary,D,C"
  expect conflicts(:sex_linked, rows) == ["A C D E"]
  expect conflicts(:recessive, rows).is_empty()
}

test "a blank sex takes a chick's row to fill it in, and a recorded one doesn't" {
  chicks = "D,,,C, E,,,C,"
  expect conflicts(:sex_linked, "A,,ordinary,, C,,colored,,A {chicks}") == ["A C D", "A C E"]
  expect conflicts(:sex_linked, "A,,ordinary,, C,m,colored,,A {chicks}") == ["A C"]
}

fn expect_model_conflicts(inheritance: Inheritance, birds: [Bird]) {
  gene = one_in_ten(inheritance)
  found = find_all(gene, birds)
  expect found.is_empty() == not model.histories_of(gene, model.with_roles(birds), []).is_empty()
  for conflict in found {
    expect not model.could_be_true_alone(gene, birds, conflict)
    for left_out in conflict {
      expect model.could_be_true_alone(gene, birds, conflict.filter(at => at != left_out))
    }
  }
}

test "the model agrees on what's impossible, and on each conflict" (
  seed: u64,
  inheritance: Inheritance,
) {
  birds = random_birds(seed, 5)
  expect_model_conflicts(inheritance, birds)
  expect_model_conflicts(inheritance, half_sexed(seed, birds))
}

test "the model agrees on the conflicts in a large inbred flock with a few wrong records" (
  seed: u64,
  inheritance: Inheritance,
) {
  var birds = bred_birds(seed, inheritance, 30)
  for position in 2..birds.size by 7 {
    birds[position].looks = if birds[position].looks == :colored { :ordinary } else { :colored }
  }

  expect_model_conflicts(inheritance, birds)
  expect_model_conflicts(inheritance, half_sexed(seed, birds))
}
