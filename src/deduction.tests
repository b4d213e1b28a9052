import ./genetics { Inheritance }
import ./samples { family_of, one_in_ten }

fn deduced(inheritance: Inheritance, rows: Str) -> Text {
  found = deduce(one_in_ten(inheritance), family_of(rows).birds) else return "impossible"
  found.map(candidates => candidates.map(genotype => genotype.name).join("/")).join(" ")
}

test "a colored chick shows that both ordinary parents carry a recessive color" {
  expect deduced(:recessive, "A,,ordinary,, B,,ordinary,, C,,colored,A,B D,,ordinary,A,B")
    == "carrier carrier colored clear/carrier"
}

test "a sex-linked colored chick of ordinary parents is a daughter, and her father carries it" {
  expect deduced(:sex_linked, "A,,ordinary,, B,,ordinary,, C,,colored,A,B")
    == "carrier clear_hen colored_hen"
  expect deduced(:sex_linked, "A,,ordinary,, B,,ordinary,, C,male,colored,A,B") == "impossible"
}

test "a contradiction is found through a bird that nobody saw" {
  rows = "A,,colored,, B,,colored,, C,,,A,B D,,colored,, E,,ordinary,C,D"
  expect deduced(each(Inheritance.all), rows) == "impossible"
}
