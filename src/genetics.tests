import ./samples { one_in_ten }

// In the order clear, carrier, colored, clear hen, colored hen.
fn chicks(inheritance: Inheritance, father: Genotype?, mother: Genotype?) -> List<Int> {
  Genotype.all.map(chick => one_in_ten(inheritance).weight(chick, father, mother))
}

test "a recessive color follows Mendel's ratios" {
  expect chicks(:recessive, :carrier, :carrier) == [1, 2, 1, 0, 0]
  expect chicks(:recessive, :carrier, :colored) == [0, 2, 2, 0, 0]
  expect chicks(:recessive, :clear, :colored) == [0, 4, 0, 0, 0]
}

test "a daughter gets a sex-linked color from her father alone" {
  expect chicks(:sex_linked, :carrier, :clear_hen) == [1, 1, 0, 1, 1]
  expect chicks(:sex_linked, :colored, :clear_hen) == [0, 2, 0, 0, 2]
  expect chicks(:sex_linked, :clear, :colored_hen) == [0, 2, 0, 2, 0]
}

test "a parent from outside passes on the gene at its frequency" {
  expect chicks(:recessive, none, none) == [81, 18, 1, 0, 0]
  expect chicks(:sex_linked, none, none) == [81, 18, 1, 90, 10]
  expect chicks(:recessive, :colored, none) == [0, 18, 2, 0, 0]
}

test "an unsexed bird that looks ordinary may be of either sex" {
  allowed =
    Genotype.all.filter(genotype => one_in_ten(:sex_linked).allows(genotype, none, :ordinary))
  expect allowed == [:clear, :carrier, :clear_hen]
}
