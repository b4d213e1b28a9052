// Reads the keeper's records: a CSV file with a row for each bird.
import csv
import unicode
import ./genetics { Looks, Sex }
import ./roster { Roster }

// None means not recorded. The parents are positions in the list that holds the bird.
pub data Bird {
  name: Text,
  line: Size,
  sex: Sex? = none,
  looks: Looks? = none,
  father: Size? = none,
  mother: Size? = none,
  breed: Breed? = none,
  is_doubted: Bool = false,
}

pub type Breed = yes | no

pub fn Bird.parents(self) -> List<Size> { [@father, @mother].filter_map(parent => parent) }

pub type Records {
  pub readonly birds: List<Bird>,
  pub readonly roster: Roster,
  pub readonly ignored_columns: List<Text>,
}
  claim @roster.lists(@birds)

pub data Unreadable { line: Size, message: Text }

const required_columns: List<Text> = ["name", "sex", "looks", "father", "mother"]
const breed_column = "breed"

pub fn parse(text: Str) -> Records {
  read_table(text) catch csv.ParseError(e) {
    fail Unreadable { line: e.line, message: "{e.kind.message()}" }
  }
}

pub data Lines { first: Size, last: Size }

// The rows that take more than one line, as far as the text is CSV. A stray quote may have
// swallowed another row there, so this includes the header, and any row that `parse` would refuse.
pub fn joined_lines(text: Str) -> List<Lines> {
  var reader = csv.reader(text, csv.guess_separator(text)), joined = List<Lines>()
  while reader.next() catch _ { false } {
    breaks = reader.row.sum(value => value.count("\n"))
    if breaks > 0 {
      joined.push(Lines { first: reader.line, last: reader.line + breaks })
    }
  }

  joined
}

// A bird whose parents are still names, since their rows may come later.
data Row { bird: Bird, father: Text, mother: Text }

fn read_table(text: Str) -> Records {
  var reader = read_header(text)
  (rows, holds_anything) = read_rows(edit reader)
  (birds, roster) = link_parents(rows)
  Records { birds, roster, ignored_columns: ignored_columns(reader.names, holds_anything) }
}

// Returns a reader for the rest, in which each heading is its name's key.
fn read_header(text: Str) -> csv.Reader {
  var reader = csv.named_reader(text, csv.guess_separator(text))
  reader.rename_columns(name => unicode.name_key(name))
  if required_columns.first_where(name => not reader.names.has(name)) is some(missing) {
    fail Unreadable { line: 1, message: "the header has no column called {missing}" }
  }

  reader
}

// Also returns whether each column holds anything.
fn read_rows(edit reader: csv.Reader) -> (List<Row>, List<Bool>) {
  var rows = List<Row>(), holds_anything = List.filled(reader.names.size, false)
  while reader.next() {
    for column, value in reader.row {
      if not unicode.trim(value).is_empty() { holds_anything[column] = true }
    }

    // A spreadsheet saves a blank row as a row of empty cells.
    if reader.row.any(value => not value.is_blank()) { rows.push(read_row(reader)) }
  }

  (rows, holds_anything)
}

fn ignored_columns(headings: [Text], holds_anything: [Bool]) -> List<Text> {
  var ignored = List<Text>()
  for column, heading in headings {
    if heading.is_empty() {
      // A spreadsheet saves blank columns too.
      if holds_anything[column] { ignored.push("column {column + 1}") }
    } else if heading != breed_column and not required_columns.has(heading) {
      ignored.push(heading)
    }
  }

  ignored
}

fn cell(reader: csv.Reader, column: Str) -> Text {
  unicode.trim(reader.get(column) else panic("the header was checked"))
}

fn is_unrecorded(text: Str) -> Bool { unicode.name_key(text)[..] is "" | "?" | "unknown" }

fn read_row(reader: csv.Reader) -> Row {
  name = cell(reader, "name")
  if is_unrecorded(name) {
    fail Unreadable { line: reader.line, message: "the bird needs a name" }
  }

  bird = Bird {
    name,
    line: reader.line,
    sex: read_sex(reader),
    looks: read_looks(reader),
    breed: read_breed(reader),
  }

  Row { bird, father: cell(reader, "father"), mother: cell(reader, "mother") }
}

fn read_sex(reader: csv.Reader) -> Sex? {
  match cell(reader, "sex").lower_ascii()[..] {
    "male" | "m" | "cock" => :male
    "female" | "f" | "hen" => :female
    word if is_unrecorded(word) => none
    else => fail wrong_word(reader, "sex", "male, female or blank")
  }
}

fn read_looks(reader: csv.Reader) -> Looks? {
  match cell(reader, "looks").lower_ascii()[..] {
    "ordinary" => :ordinary
    "colored" | "pale" => :colored
    word if is_unrecorded(word) => none
    else => fail wrong_word(reader, "looks", "ordinary, colored or blank")
  }
}

fn read_breed(reader: csv.Reader) -> Breed? {
  if not reader.names.has(breed_column) { return none }
  match cell(reader, breed_column).lower_ascii()[..] {
    "yes" | "y" => :yes
    "no" | "n" => :no
    "" => none
    else => fail wrong_word(reader, breed_column, "yes, no or blank")
  }
}

fn wrong_word(reader: csv.Reader, column: Str, choices: Str) -> Unreadable {
  message = "{column} should be {choices}, not \"{cell(reader, column)}\""
  Unreadable { line: reader.line, message }
}

// The parent is the bird that has this name, or none if the name is blank.
spec fn is_named(parent: Size?, name: Str, rows: [Row]) -> Bool {
  at = parent else return is_unrecorded(name)
  not is_unrecorded(name)
    and at < rows.size
    and unicode.name_key(rows[at].bird.name) == unicode.name_key(name)
}

fn link_parents(rows: [Row]) -> (List<Bird>, Roster) {
  // Each bird has its own row's record, and the parents that are named there.
  claim if succeeds {
    result.0.size == rows.size and every at, bird in result.0 {
      bird == Bird { ..rows[at].bird, father: bird.father, mother: bird.mother }
        and is_named(bird.father, rows[at].father, rows)
        and is_named(bird.mother, rows[at].mother, rows)
    }
  }

  claim if succeeds { result.1.lists(result.0) }

  var birds = rows.map(row => row.bird)
  roster = Roster.of(birds) catch e {
    message = "\"{birds[e.later].name}\" is already on line {birds[e.earlier].line}"
    fail Unreadable { line: birds[e.later].line, message }
  }

  for at, row in rows {
    birds[at].father = find_parent(roster, row.father, row.bird.line)
    birds[at].mother = find_parent(roster, row.mother, row.bird.line)
  }

  (birds, roster)
}

// A parent with no row isn't taken for a new bird, since a misspelled name would then make close
// relatives look unrelated.
fn find_parent(roster: Roster, name: Str, line: Size) -> Size? {
  if is_unrecorded(name) { return none }
  roster.row_of(name) catch _ {
    fail Unreadable { line, message: "the parent \"{name}\" has no row of its own" }
  }
}
