// Finds a bird by its name, whatever its case or the spaces around it.
import unicode
import ./records { Bird }

// Where each bird is in the records, by its name's key.
pub type Roster { rows: Map<Text, Size> }

pub spec fn is_called(bird: Bird, name: Str) -> Bool {
  unicode.name_key(bird.name) == unicode.name_key(name)
}

// It has each of these birds, and no other.
pub spec fn Roster.lists(self, birds: [Bird]) -> Bool {
  (every row, bird in birds { @rows.get(unicode.name_key(bird.name)) == row })
    and every key, row in @rows {
      row < birds.size and unicode.name_key(birds[row].name) == key
    }
}

// The rows of two birds that have the same name.
pub data Namesakes { earlier: Size, later: Size }

pub fn Roster.of(birds: [Bird]) -> Roster {
  claim if succeeds { result.lists(birds) }

  var roster = Roster { rows: Map() }
  for row, bird in birds {
    key = unicode.name_key(bird.name)
    if roster.rows.get(key) is some(earlier) { fail Namesakes { earlier, later: row } }
    roster.rows[key] = row
  }

  roster
}

pub data NoSuchBird { name: Text }

pub fn NoSuchBird.message(self) -> Text { "no bird is called \"{@name}\"" }

pub fn Roster.row_of(self, name: Str) -> Size {
  @rows.get(unicode.name_key(name)) else fail NoSuchBird { name: unicode.trim(name) }
}
