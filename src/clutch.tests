import ./genetics { Inheritance }
import ./samples { one_in_ten }

// The father is a carrier or clear, at even odds.
fn test_mating(inheritance: Inheritance, mother: Genotype, chicks: ChickCount) -> Text {
  couples = [Genotype.clear, Genotype.carrier].map(father => Couple { father, mother, chance: 0.5 })
  found = Clutch.new(one_in_ten(inheritance), chicks).forecast(couples) else return "nothing"
  "{found.bits.to_fixed(4)} bits, settles {found.settles.to_fixed(4)}"
}

test "a colored mate tests a recessive color best, and a clear one not at all" {
  expect test_mating(:recessive, :colored, 1) == "0.3113 bits, settles 0.2500"
  expect test_mating(:recessive, :carrier, 1) == "0.1379 bits, settles 0.1250"
  expect test_mating(:recessive, :clear, 4) == "nothing"
}

test "any hen tests a cock for a sex-linked color, through their daughters" {
  expect test_mating(:sex_linked, :clear_hen, 1) == "0.1379 bits, settles 0.1250"
  expect test_mating(:sex_linked, :colored_hen, 1) == "0.3113 bits, settles 0.2500"
}

test "many chicks reveal the whole answer, but can never prove a bird clear" {
  expect test_mating(:recessive, :colored, 100) == "1.0000 bits, settles 0.5000"
}
