const header = "name,sex,looks,father,mother\n"

test "a chick may come before its parents" {
  expect parse("{header}Putih,,pale,Bima,Sari\nBima,male,ordinary,,\nSari,female,,,\n").birds == [
    Bird { name: "Putih", line: 2, looks: :colored, father: 1, mother: 2 },
    Bird { name: "Bima", line: 3, sex: :male, looks: :ordinary },
    Bird { name: "Sari", line: 4, sex: :female },
  ]
}

test "a spreadsheet's semicolons, capitals, spaces and blank rows are accepted" {
  text = "Mother;Father;Name ;SEX;Looks;Breed;Cage\r\n?;unknown;Bima;M;?;No;4\r\n;;;;;;\r\n"
    + "; BIMA ;Ayu;Hen;Colored;;\r\n"
  expect parse(text) == Records {
    birds: [
      Bird { name: "Bima", line: 2, sex: :male, breed: :no },
      Bird { name: "Ayu", line: 4, sex: :female, looks: :colored, father: 0 },
    ],
    ignored_columns: ["cage"],
  }
}

fn refusal(text: Str) -> Text {
  _ = parse(text) catch e { return "{e.line}: {e.message}" }
  "accepted"
}

test "a row that can't be read is refused, with its line" {
  expect refusal("") == "1: the header has no column called name"
  expect refusal("name,sex,father,mother\n") == "1: the header has no column called looks"
  expect refusal("{header}?,male,,,\n") == "2: the bird needs a name"
  expect refusal("{header}A,boy,,,\n") == `2: sex should be male, female or blank, not "boy"`
  expect refusal("{header}A,,Grey,,\n")
    == `2: looks should be ordinary, colored or blank, not "Grey"`
  expect refusal("name,sex,looks,father,mother,breed\nA,,,,,?\n")
    == `2: breed should be yes, no or blank, not "?"`
  expect refusal("{header}Ayu,,,,\nayu,,,,\n") == `3: "ayu" is already on line 2`
  expect refusal("{header}Bima,,,,\nA,,,Bina,\n") == `3: the parent "Bina" has no row of its own`
  expect refusal("{header}\"A,,,,\n") == "2: a quote isn't closed"
}

test "the joined lines are listed up to a quote that's out of place" {
  text = "\u{feff}\n{header}A,,,,\"\n\"\n{each("B\",,,,", "\"B\"x,,,,")}\nC,,,,\"\n\"\n"
  expect joined_lines(text) == [Lines { first: 3, last: 4 }]
  expect refusal(text).starts_with("5: ")
}
