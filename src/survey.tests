import ./genetics { Inheritance }
import ./samples { one_in_ten, random_birds }

// Each bird's name and chance. A bird of an impossible family has none.
fn chances(inheritance: Inheritance, birds: [Bird]) -> Map<Text, Text?> {
  found = Survey.of(one_in_ten(inheritance), birds, 1_000_000)
  var by_name = Map<Text, Text?>()
  for solved in found.solved {
    for position, bird in solved.family.birds {
      by_name[bird.name] = solved.odds.carrying(position).fraction()
    }
  }

  for unsolved in found.unsolved {
    for bird in unsolved.birds { by_name[bird.name] = none }
  }

  by_name
}

test "every bird is accounted for, whatever the order of the rows" (
  seed: u64,
  inheritance: Inheritance,
) {
  birds = random_birds(seed, 20)
  reversed = birds.reversed().map(bird => Bird {
    ..bird,
    father: bird.father.map(at => Size(19 - at)),
    mother: bird.mother.map(at => Size(19 - at)),
  })

  expected = chances(inheritance, birds)
  expect expected.size == 20
  expect chances(inheritance, reversed) == expected
}
