import ./model
import ./samples { birds_of, family_of, names, random_birds, shuffled }

test "birds that share a chick are one family, and a lone bird is its own" {
  birds = birds_of("A,,,, Lone,,,, X,,,, C,,,A,B Y,,,X, B,,,,")
  groups = split(birds).map(rows => select(birds, rows))
  expect groups.map(group => names(group)) == ["A C B", "Lone", "X Y"]
  expect groups[0][1].parents() == [0, 2]
  expect split([]).is_empty()
}

test "the groups are the model's, in the order of the rows" (seed: u64) {
  birds = shuffled(seed, random_birds(seed, 12))
  groups = List.filled_by(birds.size, row => model.linked_rows(birds, row))
  expect split(birds) == Set.of(groups).keys()
}

test "parents come first, and their sex follows from their role" {
  birds = family_of("C,,,A,B B,,,, A,,,,").birds
  expect names(birds) == "A B C"
  expect birds.map(bird => bird.sex) == [:male, :female, none]
  expect birds[2].parents() == [0, 1]
}

test "a ring that the graph library reports is checked" {
  birds = birds_of("A,,,B, B,,,,C C,,,A, D,,,A,")
  expect is_ring(birds, each([0, 1, 2], [1, 2, 0]))
  expect not is_ring(birds, []) and not is_ring(birds, [0, 1]) and not is_ring(birds, [2, 1, 0])
  expect not is_ring(birds, [3, 0, 1, 2])
}

fn fault(rows: Str) -> Text {
  _ = family_of(rows) catch e {
    return match e {
      :wrong_sex(parent, chick) => "wrong sex: {parent.name} {chick.name}"
      :father_and_mother(parent, fathered, mothered) =>
        "both: {parent.name} {fathered.name} {mothered.name}"
      :own_ancestor(ring) => "ring: {names(ring)}"
    }
  }

  "possible"
}

test "a tree that can't exist is refused" {
  expect fault(each("A,f,,, C,,,A,", "A,m,,, C,,,,A")) == "wrong sex: A C"
  expect fault(each("A,,,, C,,,A, D,,,,A", "A,,,, C,,,A, E,,,A, D,,,,A F,,,,A")) == "both: A C D"
  expect fault("D,,,,A F,,,,A A,,,, C,,,A, E,,,A,") == "both: A C D"
  expect fault("A,,,, C,,,A,A") == "both: A C C"
  expect fault("A,,,A,") == "ring: A"
  expect fault("D,,,A, A,,,B, B,,,,C C,,,A,") == "ring: A B C"
  expect fault("A,,,, B,,,A, C,,,A,B") == "possible"
}
