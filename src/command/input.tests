// Reading the options and the records: what's refused, and what's warned of.
import random
import server/scenarios { CommandResult, run_command, write_file }
import ../genetics { Inheritance }
import ../main { legend, pale_chick, refused, run_on, with_tool }

const notes_ignored = "aviary: ignoring these columns: notes\n"

fn joined_warning(lines: Str) -> Text {
  "aviary: a quoted cell joins these lines into one row: {lines}\n"
}

// There's usually none.
fn random_line_breaks(edit rng: random.Rng) -> Text {
  if rng.below(8) > 0 { return "" }
  ["\n", "\r\n"][rng.below(2)].repeat(rng.between(1, 3))
}

test "bad options and unreadable records are refused" with scenarios {
  with_tool(() => {
    expect run_on(pale_chick, "") == refused("--color is needed (see --help)")
    expect run_on(pale_chick, "--color recessive --frequency 100%")
      == refused("--frequency: must be above 0% and below 100% (see --help)")
    expect run_command("x --color recessive") == refused(`"x": no such file or folder`)
    expect run_command("- --color recessive", input: [255])
      == refused("the records aren't UTF-8 text")
    expect run_on("A,,,B,", "--color recessive")
      == refused(`line 2: the parent "B" has no row of its own`)
  })
}

test "a spreadsheet's file is read, with its byte-order mark, semicolons and short words"
    with scenarios {
  saved = "\u{feff}Mother;Father;Name;Sex;Looks;Breed\r\nsari;BIMA;Putih;hen;Pale;\r\n"
    + "Sari;Bima;Jaka;cock;ordinary;y\r\n;;;;;\r\n?;unknown;Bima;;Ordinary;N\r\n"
    + ";;Sari;F;ordinary;\r\n"

  with_tool(() => {
    write_file("birds.csv", saved)
    expect run_command("birds.csv --color recessive --max-related 1/2") == CommandResult {
      stdout: """
        The color is recessive. Its gene's frequency in outside birds is taken to be 1/20.

        Bird   Sex     Looks     Has the gene  Exactly
        Putih  female  colored           100%  1
        Jaka   male    ordinary        66.67%  2/3
        Bima   male    ordinary          100%  1
        Sari   female  ordinary          100%  1

        The best pairings within --max-related 1/2, for a clutch of 4:

        Rank  Male  Female  Related    Reveals  Settles
           1  Jaka  Putih    50.00%  0.73 bits   62.50%
           2  Jaka  Sari     50.00%  0.39 bits   45.57%

        {legend}

        """,
    }
  })
}

test "damaged records never crash or hang the command" (
  position: u16,
  new_byte: u8?,
  color: Inheritance,
) with scenarios {
  var input =
    copy "name,sex,looks,father,mother,breed\nA,m,pale,,,y\nB,f,,A,,\nC,,ordinary,A,B,n\n".bytes
  index = Int(position) % input.size
  if new_byte is some(byte) { input[index] = byte } else { input.truncate(index) }
  with_tool(() => {
    expect run_command("- --color {color.name.replace("_", "-")}", input: input).exit_code <= 2
  })
}

test "a name can't send the terminal a command" with scenarios {
  with_tool(() => {
    escape = Char(u8(27))
    found = run_on("A{escape},,,A{escape}, B{escape},,,,", "--color recessive")
    expect found.exit_code == 1 and not found.stdout.has(27)
  })
}

test "a column that isn't used is pointed out, in case it's misspelled" with scenarios {
  with_tool(() => {
    found = run_command("- --color recessive", input: "name,sex,looks,father,mother,bred\n")
    expect (found.exit_code, found.stderr) == (0, "aviary: ignoring these columns: bred\n")
  })
}

test "a column with no heading is listed by its place, if it holds anything" with scenarios {
  input = "name,sex,looks,father,mother,notes,,\nRaden,male,ordinary,,,sold,,no\n"
    + "Putih,female,pale,,,,,\n"

  with_tool(() => {
    expect run_command("- --color recessive", input: input) == CommandResult {
      stdout: run_on("Raden,male,ordinary,, Putih,female,pale,,", "--color recessive").stdout,
      stderr: "aviary: ignoring these columns: notes, column 8\n",
    }
  })
}

test "a row that two ditto marks swallow is warned of, and the report stays as it is"
    with scenarios {
  input = """
    name,sex,looks,father,mother,notes
    Bima,male,ordinary,,,bought
    Sari,female,ordinary,,,"
    Putih,female,pale,Bima,Sari,"

    """

  with_tool(() => {
    expect run_command("- --color recessive", input: input) == CommandResult {
      stdout: run_on("Bima,male,ordinary,, Sari,female,ordinary,,", "--color recessive").stdout,
      stderr: joined_warning("3-4") + notes_ignored,
    }
  })
}

test "notes that run over several lines are warned of, however the lines end" with scenarios {
  input = "name,sex,looks,father,mother,notes\r\nBima,male,ordinary,,,\"bought\r\nin May\"\r\n"
    + "Sari,female,ordinary,,,\"tame, sings\"\r\n"
    + "Putih,female,pale,Bima,Sari,\"first pale chick\nweak at first\nnow well\"\r\n"
    + "Raden,male,ordinary,,,\r\n"

  rows = "Bima,m,ordinary,, Sari,f,ordinary,, Putih,f,pale,Bima,Sari Raden,m,ordinary,,"
  with_tool(() => {
    expect run_command("- --color recessive", input: input) == CommandResult {
      stdout: run_on(rows, "--color recessive").stdout,
      stderr: joined_warning("2-3, 5-7") + notes_ignored,
    }
  })
}

// Any cell may have line breaks, even in the header, a blank row or a row that can't be read. A
// missing parent may well have been swallowed, so a refusal needs the warning most.
test "just the rows that take several lines are listed, even if the records are refused" (seed: u64)
    with scenarios {
  var rng = random.new(seed), rows: List<Text> = ["name,sex,looks,father,mother,notes"]
  for i in 0..rng.below(6) {
    choices: List<Text> = [",,,,,", "b{i},m,ordinary,,,tame", "b{i},f,pale,,,"]
    rows.push(choices[rng.below(3)])
  }

  is_refused = rng.below(3) == 0
  if is_refused {
    slips: List<Text> = ["x,,,Lost,,", "x,boy,,,,", "x,,", "x,,,,,,,"]
    rows.insert(rng.between(1, rows.size), slips[rng.below(4)])
  }

  separator = [",", ";", "\t"][rng.below(3)]
  var input = "", plain = "", joined = List<Text>()
  for row in rows {
    input.add(random_line_breaks(edit rng))
    first = input.count("\n") + 1
    cells = row.split(',').map(cell => "\"{cell}{random_line_breaks(edit rng)}\"")
    input.add(cells.join(separator))
    last = input.count("\n") + 1
    if last > first { joined.push("{first}-{last}") }
    input.add(["\n", "\r\n"][rng.below(2)])
    plain.add("{row}\n")
  }

  with_tool(() => {
    found = run_command("- --color recessive", input: input)
    expect found.exit_code == if is_refused { 2 } else { 0 }
    expect found.stdout == run_command("- --color recessive", input: plain).stdout
    expect found.stderr.lines().filter(line => line.contains("joins")).map(line => "{line}\n")
      == if joined.is_empty() { [] } else { [joined_warning(joined.join(", "))] }
  })
}
