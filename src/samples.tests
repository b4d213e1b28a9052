// Helpers that the tests of several modules share.
import ./family { Family }
import ./genetics { Gene, Inheritance }
import ./records { Bird }
import ./share { Share }

// Each row is "name,sex,looks,father,mother", and rows are separated by spaces.
pub fn birds_of(rows: Str) -> List<Bird> {
  text = "name,sex,looks,father,mother\n{rows.replace(" ", "\n")}"
  records.parse(text).birds catch e { panic("line {e.line} of the sample is wrong") }
}

pub fn family_of(rows: Str) -> Family { Family.of(birds_of(rows)) }

pub fn names(birds: [Bird]) -> Text { birds.map(bird => bird.name).join(" ") }

pub fn one_in_ten(inheritance: Inheritance) -> Gene {
  Gene { inheritance, frequency: Share { numerator: 1, denominator: 10 } }
}
