// Sends random flocks through the whole command, and compares what it prints with the model.
import big { Nat }
import random
import server/scenarios
import ../genetics { Gene, Inheritance }
import ../main { run_doubting, with_tool }
import ../model
import ../records { Bird }
import ../samples { bred_birds, half_sexed, random_birds, random_doubts, random_gene, shuffled }

type Sixteenths = Int where 0 <= it <= 12

test "the whole report is the model's" (
  seed: u64,
  color: Inheritance,
  sixteenths: Sixteenths,
  has_more_blanks: Bool,
) with scenarios {
  drawn = random_birds(seed, 9)
  written = if has_more_blanks { half_sexed(seed, drawn) } else { drawn }
  with_tool(() => expect_model_report(seed, color, written, [], sixteenths))
}

test "with doubts, the odds are the model's for blank cells, and relatedness is as written" (
  seed: u64,
  color: Inheritance,
  sixteenths: Sixteenths,
) with scenarios {
  written = half_sexed(seed, random_birds(seed, 10))
  with_tool(() => {
    expect_model_report(seed, color, written, random_doubts(seed, written), sixteenths)
  })
}

// Random doubts seldom hide all of a bird's chicks, so each unsexed bird gets some to doubt.
test "the report is the model's if the colors give a doubted bird's parent either sex" (
  seed: u64,
  sixteenths: Sixteenths,
) with scenarios {
  var rng = random.new(seed), written = bred_birds(seed, :sex_linked, 10, kept_one_in: 10)
  for parent in 0..10 {
    if written[parent].sex is not none { continue }
    is_father = rng.below(2) == 0
    for _ in 0..rng.between(1, 2) {
      var chick = Bird { name: "b{written.size}", line: written.size + 2 }
      if is_father { chick.father = parent } else { chick.mother = parent }
      written.push(chick)
    }
  }

  doubted = written[10..].map(chick => copy chick.name)
  with_tool(() => expect_model_report(seed, :sex_linked, written, doubted, sixteenths))
}

test "a conflict's rows can't all be true with the others blank, and each is needed" (
  seed: u64,
  color: Inheritance,
) with scenarios {
  gene = random_gene(seed, color)
  birds = half_sexed(seed, random_birds(seed, 14))
  with_tool(() => {
    found = run_doubting([], shuffled(seed, birds), "--color {color.name.replace("_", "-")}")
    conflicts = printed_conflicts(found.stdout, birds)
    expect found.exit_code == if conflicts.is_empty() { 0 } else { 1 }
    for conflict in conflicts {
      expect not model.could_be_true_alone(gene, birds, conflict)
      for left_out in conflict {
        expect model.could_be_true_alone(gene, birds, conflict.filter(at => at != left_out))
      }
    }
  })
}

fn expect_model_report(
  seed: u64,
  color: Inheritance,
  written: [Bird],
  doubted: [Text],
  sixteenths: Sixteenths,
) {
  gene = random_gene(seed, color)
  birds = model.with_roles(model.rubbed_out(written, doubted))
  rows = shuffled(seed, written)
  options = "--color {color.name.replace("_", "-")} --frequency {gene.frequency} --exact"
    + " --max-related {sixteenths}/16 --clutch 2 --top 100"

  found = run_doubting(doubted, rows, options)
  possible = expect_model_chances(found.stdout, gene, birds, model.rubbed_out(rows, doubted))
  expect found.exit_code == if possible.size == birds.size { 0 } else { 1 }
  sexed = model.with_certain_sexes(gene, model.only(birds, possible))
  expect printed_rows(found.stdout, 5, 0).map(row => row[1])
    == possible.map(at => sexed[at].sex.map(sex => copy sex.name) else "?")
  expect_model_pairings(found.stdout, gene, sexed, written, F64(sixteenths) / 16.0)
  expect found.stderr == model_warnings(rows, sexed)
}

// Returns the birds whose families are possible.
fn expect_model_chances(report: Str, gene: Gene, birds: [Bird], rows: [Bird]) -> List<Size> {
  printed = printed_rows(report, 5, 0)
  var possible = List<Size>()
  for row, bird in rows {
    at = birds.find_where(other => other.name == bird.name) else panic("they're the same birds")
    histories = model.histories_of(gene, model.only(birds, model.linked_rows(birds, at)), [at])
    if histories.is_empty() {
      members = model.linked_rows(rows, row).map(member => rows[member].name).join(", ")
      expect report.contains("Impossible records, so no odds for the family of {members}.\n")
      continue
    }

    expect printed[possible.size][0] == bird.name
    (numerator, denominator) = printed[possible.size][4].cut('/')
    expect number(numerator).mul(model.total_weight(histories))
      == number(denominator else "1").mul(model.carrying_weight(histories, at))
    possible.push(at)
  }

  expect printed.size == possible.size
  possible
}

// Relatedness goes by the parents in `written`, and so does who is a father or a mother.
fn expect_model_pairings(report: Str, gene: Gene, birds: [Bird], written: [Bird], limit: F64) {
  printed = printed_rows(report, 7, 1)
  var expected_count = 0
  for m, male in birds {
    for f, female in birds {
      related = model.relatedness(written, m, f)
      if not model.is_breeding_pair(male, female) or related > limit { continue }
      if [m, f].any(at => model.chick_against_sex(written, at, birds[at].sex) is not none) {
        continue
      }

      histories = model.histories_of(gene, birds, [m, f])
      if not model.could_reveal(gene, histories, m, f) { continue }
      expected_count += 1
      expected = model.clutch_value(gene, histories, m, f, 2)
      row = printed.first_where(words => words[1] == male.name and words[2] == female.name)
        else panic("{male.name} and {female.name} are missing")
      expect shows(row[3], 100.0 * related)
      expect shows(row[4], expected.bits)
      expect shows(row[6], 100.0 * expected.settles)
    }
  }

  expect printed.size == expected_count
}

fn model_warnings(rows: [Bird], sexed: [Bird]) -> Text {
  var warnings = ""
  for row, bird in rows {
    sex = sexed.first_where(shown => shown.name == bird.name)?.sex else continue
    chick = model.chick_against_sex(rows, row, sex) else continue
    role = if sex is :female { "father" } else { "mother" }
    warnings.add("aviary: {bird.name} isn't paired: it's {sex.name} by the colors,")
    warnings.add(" but the {role} of {rows[chick].name}, which is doubted\n")
  }

  warnings
}

// Each printed line that has this many words, and has a bird's name at this place among them.
fn printed_rows(report: Str, word_count: Int, name_at: Int) -> List<List<Text>> {
  rows = report.lines().map(line => line.words().map(word => copy word))
  rows.filter(row => row.size == word_count and row[name_at].starts_with("b"))
}

// The birds that are listed in each of the report's conflicts.
fn printed_conflicts(report: Str, birds: [Bird]) -> List<List<Size>> {
  var conflicts = List<List<Size>>()
  for line in report.lines() {
    if line == "  These can't all be true:" { conflicts.push([]) }
    if line.starts_with("    b") {
      name = line.words().first()
      at = birds.find_where(bird => name == bird.name) else panic("no such bird: {line}")
      conflicts[conflicts.size - 1].push(at)
    }
  }

  conflicts
}

fn number(digits: Str) -> Nat {
  Nat.parse_decimal(digits) else panic("{digits} isn't a number")
}

// Whether this is the amount, to two places.
fn shows(cell: Str, amount: F64) -> Bool {
  if cell.starts_with("<0.01") { return amount < 0.01 }
  if cell == ">99.99%" { return amount > 99.99 - 1e-9 }
  cell.trim_suffix("%").to_float() is some(shown) and (shown - amount).abs() < 0.005 + 1e-9
}
