// What the keeper has decided before the cages are planned.
import csv
import unicode
import ./records { Bird }

// Two birds, by where they are in the records, with the earlier one first.
pub data Pair { first: Size, second: Size }

pub fn Pair.of(a: Size, b: Size) -> Pair { Pair { first: min(a, b), second: max(a, b) } }

pub data Season { cages: Int, apart: Set<Pair> }
pub data Refused { message: Text }

// `apart` has each value of that option.
pub fn Season.read(cages: Int, apart: [Text], flock: [Bird]) -> Season {
  var rows = Map<Text, Size>()
  for row, bird in flock { rows[unicode.name_key(bird.name)] = row }
  Season { cages, apart: Set.of(apart.map(value => read_pair("--apart", value, rows))) }
}

// The value is like a row of the records that has two cells. `rows` has each name's key.
fn read_pair(option: Str, value: Str, rows: Map<Text, Size>) -> Pair {
  malformed = Refused { message: "{option} {value}: needs two names, with a comma between them" }
  strict = csv.repair(value, ',', csv.Leniency { trim_around_quotes: true })
  lines = csv.rows(strict, ',') catch _ { fail malformed }
  [[first, second]] = lines else fail malformed
  pair = Pair.of(find_bird(option, first, rows), find_bird(option, second, rows))
  if pair.first == pair.second {
    fail Refused { message: "{option} {value}: needs two different birds" }
  }

  pair
}

fn find_bird(option: Str, name: Str, rows: Map<Text, Size>) -> Size {
  rows.get(unicode.name_key(name))
    else fail Refused { message: "{option}: no bird is called \"{unicode.trim(name)}\"" }
}
