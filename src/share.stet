// A proportion as the keeper types it, such as 12.5% or 1/8.

// The product of two terms has to fit in an Int, with room to add a few such products.
const max_term = 1_000_000_000

pub type Term = Int where 0 <= it <= max_term
pub data Share { numerator: Term, denominator: Term } where denominator > 0

pub Share is Shown {
  fn text(self) -> Text {
    if @numerator == 0 { "0" } else { "{@numerator}/{@denominator}" }
  }
}

pub Share is FromText {
  misfit = "must be a percentage such as 12.5%, or a fraction such as 1/8"
  fn read(text: Str) -> Share? { parse(text) }
}

// A bare number other than 0 is refused, since 12.5 could mean 12.5% or a hundred times that.
fn parse(text: Str) -> Share? {
  if text == "0" { return Share { numerator: 0, denominator: 1 } }
  if text.strip_suffix("%") is some(percent) { return parse_percent(percent) }
  (numerator, denominator) = text.cut('/')
  in_lowest_terms(try numerator.parse_digits(10), try (try denominator).parse_digits(10))
}

fn parse_percent(text: Str) -> Share? {
  (whole, after_point) = text.cut('.')
  decimals = after_point else ""
  numerator = try "{whole}{decimals}".parse_digits(10)
  in_lowest_terms(numerator, try Int(10).checked_pow(decimals.size + 2))
}

fn in_lowest_terms(numerator: Int, denominator: Int) -> Share? {
  if denominator == 0 { return none }
  common = numerator.gcd(denominator)
  Share {
    numerator: try Term.of(numerator / common),
    denominator: try Term.of(denominator / common),
  }
}

test "a share is a percentage, a fraction or 0" {
  expect parse(each("12.5%", "12.500%", "1/8", "2/16")) == Share { numerator: 1, denominator: 8 }
  expect parse(each("0", "0%", "0/7")) == Share { numerator: 0, denominator: 1 }
  expect parse("150%") == Share { numerator: 3, denominator: 2 }
  expect parse("0.0000001%") == Share { numerator: 1, denominator: 1_000_000_000 }
}

test "anything else is refused" {
  expect parse(each("", "%", ".%", "12.5", "5", "-5%", "1/0", "1/", "1/2/3", "1.2.3%")) is none
  expect parse(each("1/1000000001", "0.00000001%", "99999999999999999999999%")) is none
}
