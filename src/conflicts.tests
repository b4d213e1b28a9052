import ./genetics { Inheritance }
import ./model
import ./samples { bred_birds, family_of, names, one_in_ten, random_birds }

fn conflicts(inheritance: Inheritance, rows: Str) -> List<Text> {
  birds = family_of(rows).birds
  find_all(one_in_ten(inheritance), birds).map(conflict => names(conflict.map(at => birds[at])))
}

test "each chick that can't be is named, with only the relatives that rule it out" {
  rows = "A,,colored,, B,,colored,, C,,ordinary,A,B D,,colored,A,B E,f,ordinary,A,B"
  expect conflicts(:recessive, rows) == ["A B C", "A B E"]
  expect conflicts(:sex_linked, rows) == ["A B C", "A E"]
}

test "a conflict may pass through a bird that nobody saw" {
  rows = "A,,colored,, B,,ordinary,, C,f,,A,B D,,colored,, E,,ordinary,D,C"
  expect conflicts(:sex_linked, rows) == ["A C D E"]
  expect conflicts(:recessive, rows).is_empty()
}

// Whether these birds' records could be true, if nothing were known of any other bird. Each keeps
// its sex, which only matters for a parent, and then follows from its chick's row.
fn could_be_true(inheritance: Inheritance, take birds: List<Bird>, trusted: [Size]) -> Bool {
  for position in 0..birds.size {
    if not trusted.has(position) {
      birds[position] = Bird { name: "", line: 0, sex: birds[position].sex }
    }
  }

  not model.histories_of(one_in_ten(inheritance), birds, []).is_empty()
}

fn expect_model_conflicts(inheritance: Inheritance, birds: [Bird]) {
  found = find_all(one_in_ten(inheritance), birds)
  expect found.is_empty() == not model.histories_of(one_in_ten(inheritance), birds, []).is_empty()
  for conflict in found {
    expect not could_be_true(inheritance, birds, conflict)
    for doubted in conflict {
      expect could_be_true(inheritance, birds, conflict.filter(position => position != doubted))
    }
  }
}

test "the model agrees on what's impossible, and on each conflict" (
  seed: u64,
  inheritance: Inheritance,
) {
  expect_model_conflicts(inheritance, random_birds(seed, 5))
}

test "so it does in a large inbred flock with a few wrong records" (
  seed: u64,
  inheritance: Inheritance,
) {
  var birds = bred_birds(seed, inheritance, 30)
  for position in 2..birds.size by 7 {
    birds[position].looks = if birds[position].looks == :colored { :ordinary } else { :colored }
  }

  expect_model_conflicts(inheritance, birds)
}
