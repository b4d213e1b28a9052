import ./samples { records_of }

const rows = `Jaka,,,, Ayu,,,, "Raden,old",,,, "Si""Kecil""",,,,`

test "a pair is two names as the records have them, in either order" {
  value = each(`Ayu,"Raden,old"`, `"RADEN,OLD", ayu `, `"Ayu" , " Raden,old"`)
  expect Season.read(1, [], [value, `Ayu,"Raden,old"`], records_of(rows)).apart.keys()
    == [Pair.of(1, 2)]
  expect Season.read(1, [], [`"Si""Kecil""",Jaka`], records_of(rows)).apart.keys()
    == [Pair.of(0, 3)]
}

fn refusal(apart: [Text], keep: [Text] = [], cages: Int = 2) -> Text {
  _ = Season.read(cages, keep, apart, records_of(rows)) catch Refused(e) { return e.message }
  "accepted"
}

test "a value that isn't two names is refused" {
  value =
    each("", "Jaka", "Jaka;Ayu", "Jaka,Raden,old", "Jaka,Ayu,", `Jaka,"Ayu`, "Jaka,Ayu\nAyu,Jaka")
  expect refusal([value]) == "--apart {value}: needs two names, with a comma between them"
}

test "the names have to be two different birds of the records" {
  expect refusal(["Jaka,Ayu", "Jaka, Ayo"]) == `--apart: no bird is called "Ayo"`
  expect refusal([",Jaka"]) == `--apart: no bird is called ""`
  expect refusal(["Jaka, JAKA"]) == "--apart Jaka, JAKA: needs two different birds"
}

test "a kept pair that's repeated takes one cage" {
  expect Season.read(1, ["Jaka,Ayu", "ayu,jaka"], [], records_of(rows)).kept == [Pair.of(0, 1)]
}

test "kept pairs that no plan could have are refused" {
  expect refusal([], ["Ayu,ayu"]) == "--keep Ayu,ayu: needs two different birds"
  expect refusal([], ["Jaka,Ayu", `"Raden,old",Ayu`])
    == "--keep gives Ayu two mates, Jaka and Raden,old"
  expect refusal([], [`"Raden,old",Ayu`, "Jaka,Ayu"])
    == "--keep gives Ayu two mates, Raden,old and Jaka"
  expect refusal(["Ayu,Jaka"], ["Jaka,Ayu"]) == "Jaka and Ayu are in both --keep and --apart"

  two_pairs: List<Text> = ["Jaka,Ayu", `"Raden,old","Si""Kecil"""`]
  expect refusal([], two_pairs, cages: 1) == "--keep has 2 pairs, but --cages is only 1"
  expect refusal([`Ayu,"Raden,old"`], two_pairs, cages: 2) == "accepted"
}
