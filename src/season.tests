import ./samples { birds_of }

const rows = `Jaka,,,, Ayu,,,, "Raden,old",,,, "Si""Kecil""",,,,`

test "a pair is two names as the records have them, in either order" {
  value = each(`Ayu,"Raden,old"`, `"RADEN,OLD", ayu `, `"Ayu" , " Raden,old"`)
  expect Season.read(1, [value, `Ayu,"Raden,old"`], birds_of(rows)).apart.keys() == [Pair.of(1, 2)]
  expect Season.read(1, [`"Si""Kecil""",Jaka`], birds_of(rows)).apart.keys() == [Pair.of(0, 3)]
}

fn refusal(apart: [Text]) -> Text {
  _ = Season.read(2, apart, birds_of(rows)) catch Refused(e) { return e.message }
  "accepted"
}

test "a value that isn't two names is refused" {
  value =
    each("", "Jaka", "Jaka;Ayu", "Jaka,Raden,old", "Jaka,Ayu,", `Jaka,"Ayu`, "Jaka,Ayu\nAyu,Jaka")
  expect refusal([value]) == "--apart {value}: needs two names, with a comma between them"
}

test "the names have to be two different birds of the records" {
  expect refusal(["Jaka,Ayu", "Jaka, Ayo"]) == `--apart: no bird is called "Ayo"`
  expect refusal([",Jaka"]) == `--apart: no bird is called ""`
  expect refusal(["Jaka, JAKA"]) == "--apart Jaka, JAKA: needs two different birds"
}
