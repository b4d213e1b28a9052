import random

const header = "name,sex,looks,father,mother\n"

test "a chick may come before its parents" {
  expect parse("{header}Putih,,pale,Bima,Sari\nBima,male,ordinary,,\nSari,female,,,\n").birds == [
    Bird { name: "Putih", line: 2, looks: :colored, father: 1, mother: 2 },
    Bird { name: "Bima", line: 3, sex: :male, looks: :ordinary },
    Bird { name: "Sari", line: 4, sex: :female },
  ]
}

test "a spreadsheet's semicolons, capitals, spaces and blank rows are accepted" {
  text = "Mother;Father;Name ;SEX;Looks;Breed;Cage\r\n?;unknown;Bima;M;?;No;4\r\n;;;;;;\r\n"
    + "; BIMA ;Ayu;Hen;Colored;;\r\n"
  found = parse(text)
  expect found.ignored_columns == ["cage"]
  expect found.birds == [
    Bird { name: "Bima", line: 2, sex: :male, breed: :no },
    Bird { name: "Ayu", line: 4, sex: :female, looks: :colored, father: 0 },
  ]
}

fn refusal(text: Str) -> Text {
  _ = parse(text) catch e { return "{e.line}: {e.message}" }
  "accepted"
}

test "a row that can't be read is refused, with its line" {
  expect refusal("") == "1: the header has no column called name"
  expect refusal("name,sex,father,mother\n") == "1: the header has no column called looks"
  expect refusal("{header}?,male,,,\n") == "2: the bird needs a name"
  expect refusal("{header}A,boy,,,\n") == `2: sex should be male, female or blank, not "boy"`
  expect refusal("{header}A,,Grey,,\n")
    == `2: looks should be ordinary, colored or blank, not "Grey"`
  expect refusal("name,sex,looks,father,mother,breed\nA,,,,,?\n")
    == `2: breed should be yes, no or blank, not "?"`
  expect refusal("{header}Ayu,,,,\nayu,,,,\n") == `3: "ayu" is already on line 2`
  expect refusal("{header}Bima,,,,\nA,,,Bina,\n") == `3: the parent "Bina" has no row of its own`
  expect refusal("{header}\"A,,,,\n") == "2: a quote isn't closed"
}

test "the joined lines are listed up to a quote that's out of place" {
  text = "\u{feff}\n{header}A,,,,\"\n\"\n{each("B\",,,,", "\"B\"x,,,,")}\nC,,,,\"\n\"\n"
  expect joined_lines(text) == [Lines { first: 3, last: 4 }]
  expect refusal(text).starts_with("5: ")
}

// The other columns are put anywhere among the five. Each may have a heading, and any of its cells
// may hold something. Even `?` is something, since the program doesn't know what the column is for.
test "each other column is listed in its place, unless it has no heading and nothing in it" (
  seed: u64,
) {
  var rng = random.new(seed)
  var columns: List<(List<Text>, Text?)> = [
    (["name", "A", "B", "C"], none),
    (["sex", "m", "f", ""], none),
    (["looks", "pale", "", ""], none),
    (["father", "", "", "A"], none),
    (["mother", "", "", "B"], none),
  ]

  blanks: List<Text> = ["", "", "  ", "\u{a0}"]
  words: List<Text> = ["no", "?", "0"]
  for i in 0..rng.below(5) {
    var cells = List.filled_by(4, _ => copy blanks[rng.below(4)]), label: Text? = none
    cells[0] = " ".repeat(i * rng.below(2))  // The same spaces twice are a repeated heading.
    if rng.below(2) == 0 {
      cells[rng.between(1, 3)] = words[rng.below(3)]
      label = "column #"
    }

    if rng.below(3) == 0 {
      cells[0] = "note {i}"
      label = cells[0]
    }

    columns.push((cells, label))
  }

  plain = parse(as_csv(columns[..5].map(column => copy column.0)))
  rng.shuffle(edit columns)
  var expected = List<Text>()
  for at, (_, label) in columns {
    if label is some(text) { expected.push(text.replace("#", "{at + 1}")) }
  }

  found = parse(as_csv(columns.map(column => copy column.0)))
  expect found.birds == plain.birds and found.ignored_columns == expected
}

fn as_csv(columns: [List<Text>]) -> Text {
  List.filled_by(columns[0].size, row => columns.map(cells => copy cells[row]).join(",")).join("\n")
}
