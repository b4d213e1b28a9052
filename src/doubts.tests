import ./roster { NoSuchBird }
import ./samples { names, records_of }

fn doubted(given: [Text]) -> Text {
  names(
    mark(given, records_of(`Jaka,,,, Ayu,,,, "Jaka,Ayu",,,, Dédé,,,,`))
      .filter(bird => bird.is_doubted)
  )
}

test "the whole value is one name, matched as in the records" {
  expect doubted([]) == ""
  expect doubted(["jaka,ayu"]) == "Jaka,Ayu"
  expect doubted([" DÉDÉ ", "Jaka", "jaka"]) == "Jaka Dédé"
}

test "a name that no bird has is refused" {
  name = each("Jak", "Ayu,Jaka", `"Jaka,Ayu"`, "Dede", "?", "")
  expect doubted(["Jaka", name]) fails NoSuchBird { name }
}
