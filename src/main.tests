// These tests run the real main on a simulated machine.
import big { Nat }
import random
import server/scenarios { CommandResult, run_command }
import ./model
import ./records { Bird }
import ./samples { bred_birds, half_sexed, random_birds, random_gene, shuffled }

pub fn with_tool(scene: fn()) { scenarios.run(main, autostart: false, scene) }

// Each row is "name,sex,looks,father,mother", and rows are separated by spaces.
pub fn run_on(rows: Str, options: Str) -> CommandResult {
  run_command("- {options}", input: "name,sex,looks,father,mother\n{rows.replace(" ", "\n")}")
}

// The same, with every bird marked `yes`, so that one whose looks are blank can be paired.
pub fn run_on_breeders(rows: Str, options: Str) -> CommandResult {
  marked = rows.replace(" ", ",yes\n")
  run_command("- {options}", input: "name,sex,looks,father,mother,breed\n{marked},yes")
}

pub fn refused(message: Str) -> CommandResult {
  CommandResult { exit_code: 2, stderr: "aviary: {message}\n" }
}

// The last two lines of every ranking and plan.
pub const legend = """
  Reveals: what the clutch would tell you on average. 1 bit answers a fifty-fifty question.
  Settles: the chance that it proves whether a doubtful parent has the gene.
  """

pub const pale_chick =
  "Putih,,pale,Bima,Sari Bima,,ordinary,, Sari,,ordinary,, Ayu,f,ordinary,Bima,Sari"

pub const aviary = """
  name,sex,looks,father,mother,breed
  Bima,male,ordinary,,,no
  Sari,female,ordinary,,,yes
  Putih,female,pale,Bima,Sari,yes
  Jaka,male,ordinary,Bima,Sari,yes
  Ayu,female,ordinary,Bima,Sari,yes
  Raden,male,ordinary,,,yes
  Melati,female,ordinary,,,yes
  Kecil,,ordinary,Jaka,Melati,
  Gilang,male,ordinary,Raden,Ayu,yes
  """

fn rows_of(birds: [Bird]) -> Text {
  birds
    .map(
      bird => [
        copy bird.name,
        bird.sex.map(sex => copy sex.name) else "",
        bird.looks.map(looks => copy looks.name) else "",
        bird.father.map(at => copy birds[at].name) else "",
        bird.mother.map(at => copy birds[at].name) else "",
        bird.breed.map(breed => copy breed.name) else "",
      ].join(",")
    )
    .join("\n")
}

// The flock as it would be if every other bird were a stranger of which nothing is known.
fn only(birds: [Bird], chosen: [Size]) -> List<Bird> {
  List.filled_by(birds.size, at => {
    if chosen.has(at) { birds[at] } else { Bird { name: "", line: 0 } }
  })
}

// Each printed line that has this many words, and has a bird's name at this place among them.
fn printed_rows(report: Str, word_count: Int, name_at: Int) -> List<List<Text>> {
  rows = report.lines().map(line => line.words().map(word => copy word))
  rows.filter(row => row.size == word_count and row[name_at].starts_with("b"))
}

test "the whole report is the model's" (
  seed: u64,
  color: Inheritance,
  sixteenths: Sixteenths,
  has_more_blanks: Bool,
) with scenarios {
  drawn = random_birds(seed, 9)
  written = if has_more_blanks { half_sexed(seed, drawn) } else { drawn }
  with_tool(() => expect_model_report(seed, color, written, [], sixteenths))
}

type Sixteenths = Int where 0 <= it <= 12

// Returns the birds whose families are possible.
fn expect_model_chances(report: Str, gene: Gene, birds: [Bird], rows: [Bird]) -> List<Size> {
  printed = printed_rows(report, 5, 0)
  var possible = List<Size>()
  for row, bird in rows {
    at = birds.find_where(other => other.name == bird.name) else panic("they're the same birds")
    histories = model.histories_of(gene, only(birds, model.family_of(birds, at)), [at])
    if histories.is_empty() {
      members = model.family_of(rows, row).map(member => rows[member].name).join(", ")
      expect report.contains("Impossible records, so no odds for the family of {members}.\n")
      continue
    }

    expect printed[possible.size][0] == bird.name
    (numerator, denominator) = printed[possible.size][4].cut('/')
    expect number(numerator).mul(model.total_weight(histories))
      == number(denominator else "1").mul(model.carrying_weight(histories, at))
    possible.push(at)
  }

  expect printed.size == possible.size
  possible
}

fn number(digits: Str) -> Nat {
  Nat.parse_decimal(digits) else panic("{digits} isn't a number")
}

// Relatedness goes by the parents in `written`, and so does who is a father or a mother.
fn expect_model_pairings(report: Str, gene: Gene, birds: [Bird], written: [Bird], limit: F64) {
  printed = printed_rows(report, 7, 1)
  var expected_count = 0
  for m, male in birds {
    for f, female in birds {
      related = model.relatedness(written, m, f)
      if not model.is_breeding_pair(male, female) or related > limit { continue }
      if [m, f].any(at => model.chick_against_sex(written, at, birds[at].sex) is not none) {
        continue
      }

      histories = model.histories_of(gene, birds, [m, f])
      if not model.could_reveal(gene, histories, m, f) { continue }
      expected_count += 1
      expected = model.clutch_value(gene, histories, m, f, 2)
      row = printed.first_where(words => words[1] == male.name and words[2] == female.name)
        else panic("{male.name} and {female.name} are missing")
      expect shows(row[3], 100.0 * related)
      expect shows(row[4], expected.bits)
      expect shows(row[6], 100.0 * expected.settles)
    }
  }

  expect printed.size == expected_count
}

// Whether this is the amount, to two places.
fn shows(cell: Str, amount: F64) -> Bool {
  if cell.starts_with("<0.01") { return amount < 0.01 }
  if cell == ">99.99%" { return amount > 99.99 - 1e-9 }
  cell.trim_suffix("%").to_float() is some(shown) and (shown - amount).abs() < 0.005 + 1e-9
}

// The birds that are listed in each of the report's conflicts.
fn printed_conflicts(report: Str, birds: [Bird]) -> List<List<Size>> {
  var conflicts = List<List<Size>>()
  for line in report.lines() {
    if line == "  These can't all be true:" { conflicts.push([]) }
    if line.starts_with("    b") {
      name = line.words().first()
      at = birds.find_where(bird => name == bird.name) else panic("no such bird: {line}")
      conflicts[conflicts.size - 1].push(at)
    }
  }

  conflicts
}

fn could_be_true_alone(gene: Gene, birds: [Bird], rows: [Size]) -> Bool {
  not model.histories_of(gene, model.with_roles(only(birds, rows)), []).is_empty()
}

test "a conflict's rows can't all be true with the others blank, and each is needed" (
  seed: u64,
  color: Inheritance,
) with scenarios {
  gene = random_gene(seed, color)
  birds = half_sexed(seed, random_birds(seed, 14))
  input = "name,sex,looks,father,mother,breed\n{rows_of(shuffled(seed, birds))}"
  with_tool(() => {
    found = run_command("- --color {color.name.replace("_", "-")}", input: input)
    conflicts = printed_conflicts(found.stdout, birds)
    expect found.exit_code == if conflicts.is_empty() { 0 } else { 1 }
    for conflict in conflicts {
      expect not could_be_true_alone(gene, birds, conflict)
      for left_out in conflict {
        expect could_be_true_alone(gene, birds, conflict.filter(at => at != left_out))
      }
    }
  })
}

// With a sex-linked color, an ordinary hen can't have a pale son.
const pale_son = """
  name,sex,looks,father,mother,breed
  Bima,male,ordinary,,,yes
  Sari,female,ordinary,,,yes
  Putih,male,pale,Bima,Sari,yes
  Mega,female,pale,Bima,Sari,yes
  Jaka,male,ordinary,Bima,Sari,yes
  Melati,female,ordinary,,,yes
  """

test "the odds come back once the wrong row is doubted" with scenarios {
  options = "- --color sex-linked --doubt Putih"
  with_tool(() => {
    expect run_command(options, input: pale_son) == CommandResult {
      stdout: """
        The color is sex-linked. Its gene's frequency in outside birds is taken to be 1/20.
        The odds ignore the looks and parents of Putih.

        Bird    Sex     Looks     Has the gene  Exactly
        Bima    male    ordinary          100%  1
        Sari    female  ordinary            0%  0
        Putih   male    ?                9.75%  39/400
        Mega    female  colored           100%  1
        Jaka    male    ordinary        50.00%  1/2
        Melati  female  ordinary            0%  0

        The best pairings within --max-related 0, for a clutch of 4:

        Rank  Male  Female  Related    Reveals  Settles
           1  Jaka  Melati       0%  0.48 bits   34.18%

        {legend}

        """,
    }
  })
}

test "a doubted name that no bird has is refused" with scenarios {
  with_tool(() => {
    expect run_command("- --color sex-linked --doubt Putih --doubt Gilang", input: pale_son)
      == refused(`--doubt: no bird is called "Gilang"`)
  })
}

test "a doubted bird's chicks still count, and naming it again changes nothing" with scenarios {
  input = """
    name,sex,looks,father,mother,breed
    Salju,,pale,,,yes
    Putih,female,pale,,,yes
    Jaka,male,ordinary,Salju,Putih,yes
    Ayu,female,ordinary,Salju,Putih,yes
    Mega,female,pale,Salju,Putih,yes
    Raden,male,ordinary,,,yes
    """

  options = "- --color recessive --doubt ' SALJU ' --doubt salju"
  with_tool(() => {
    expect run_command(options, input: input) == CommandResult {
      stdout: """
        The color is recessive. Its gene's frequency in outside birds is taken to be 1/20.
        The odds ignore the looks and parents of Salju.

        Bird   Sex     Looks     Has the gene  Exactly
        Salju  male    ?                 100%  1
        Putih  female  colored           100%  1
        Jaka   male    ordinary          100%  1
        Ayu    female  ordinary          100%  1
        Mega   female  colored           100%  1
        Raden  male    ordinary         9.52%  2/21

        The best pairings within --max-related 0, for a clutch of 4:

        Rank  Male   Female  Related    Reveals  Settles
           1  Raden  Putih        0%  0.40 bits    8.93%
           2  Raden  Mega         0%  0.40 bits    8.93%
           3  Raden  Ayu          0%  0.26 bits    6.51%

        {legend}

        """,
    }
  })
}

test "a conflict that's left takes the odds only from the birds that are still linked to it"
    with scenarios {
  input = """
    name,sex,looks,father,mother,breed
    Salju,male,pale,,,yes
    Putih,female,pale,,,yes
    Jaka,male,ordinary,Salju,Putih,yes
    Ayu,female,ordinary,Salju,Putih,yes
    Raden,male,ordinary,,,yes
    Mega,female,pale,,,yes
    """

  options = "- --color recessive --doubt Jaka"
  with_tool(() => {
    expect run_command(options, input: input) == CommandResult {
      exit_code: 1,
      stdout: """
        The color is recessive. Its gene's frequency in outside birds is taken to be 1/20.
        The odds ignore the looks and parents of Jaka.

        Impossible records, so no odds for the family of Salju, Putih, Ayu.
          These can't all be true:
            Salju (line 2) is colored and male
            Putih (line 3) is colored and female
            Ayu (line 5) is ordinary and female, a chick of Salju and Putih

        Bird   Sex     Looks     Has the gene  Exactly
        Jaka   male    ?                9.75%  39/400
        Raden  male    ordinary         9.52%  2/21
        Mega   female  colored           100%  1

        The best pairings within --max-related 0, for a clutch of 4:

        Rank  Male   Female  Related    Reveals  Settles
           1  Raden  Mega         0%  0.40 bits    8.93%

        {legend}

        """,
    }
  })
}

test "a doubted bird's parents tell nothing about its chicks" with scenarios {
  input = """
    name,sex,looks,father,mother,breed
    Bima,male,ordinary,,,no
    Sari,female,ordinary,,,no
    Putih,male,pale,Bima,Sari,no
    Melati,female,ordinary,,,no
    Jaka,male,ordinary,Putih,Melati,yes
    Kecil,,ordinary,Putih,Melati,yes
    Mega,female,pale,,,yes
    """

  options = "- --color sex-linked --doubt Putih"
  with_tool(() => {
    expect run_command(options, input: input) == CommandResult {
      stdout: """
        The color is sex-linked. Its gene's frequency in outside birds is taken to be 1/20.
        The odds ignore the looks and parents of Putih.

        Bird    Sex     Looks     Has the gene  Exactly
        Bima    male    ordinary         9.52%  2/21
        Sari    female  ordinary            0%  0
        Putih   male    ?                7.44%  29/390
        Melati  female  ordinary            0%  0
        Jaka    male    ordinary         3.78%  59/1560
        Kecil   ?       ordinary         2.56%  1/39
        Mega    female  colored           100%  1

        The best pairings within --max-related 0, for a clutch of 4:

        Rank  Male  Female  Related    Reveals  Settles
           1  Jaka  Mega         0%  0.21 bits    3.55%

        {legend}

        """,
    }
  })
}

test "a doubt doesn't hide a parent of the wrong sex" with scenarios {
  input = """
    name,sex,looks,father,mother,breed
    Bima,male,ordinary,,,yes
    Sari,female,ordinary,,,yes
    Jaka,male,ordinary,Sari,,yes
    Ayu,female,ordinary,Bima,Sari,yes
    Raden,male,ordinary,,,yes
    Mega,female,pale,,,yes
    """

  options = "- --color recessive --doubt Jaka"
  with_tool(() => {
    expect run_command(options, input: input) == CommandResult {
      exit_code: 1,
      stdout: """
        The color is recessive. Its gene's frequency in outside birds is taken to be 1/20.
        The odds ignore the looks and parents of Jaka.

        Impossible records, so no odds for the family of Bima, Sari, Jaka, Ayu.
          Sari (line 3) is female, but is the father of Jaka (line 4).

        Bird   Sex     Looks     Has the gene  Exactly
        Raden  male    ordinary         9.52%  2/21
        Mega   female  colored           100%  1

        The best pairings within --max-related 0, for a clutch of 4:

        Rank  Male   Female  Related    Reveals  Settles
           1  Raden  Mega         0%  0.40 bits    8.93%

        {legend}

        """,
    }
  })
}

test "a doubted bird can't be kept" with scenarios {
  options = "- --color sex-linked --cages 2 --doubt Putih --keep Putih,Melati"
  with_tool(() => {
    expect run_command(options, input: pale_son)
      == refused("can't --keep Putih and Melati: Putih is doubted")
  })
}

// Son's only link to Sari and Ayu is through his father, Putih.
const doubted_father =
  "Bima,m,ordinary,, Sari,f,ordinary,, Putih,m,pale,Bima,Sari Ayu,f,,Bima,Sari Son,m,,Putih,"

test "birds that are related through a doubted bird still count as related" with scenarios {
  with_tool(() => {
    options = "--color sex-linked --doubt Putih --doubt Bima"
    expect run_on_breeders(doubted_father, "{options} --max-related 24%").stdout
      .ends_with("no male and female that can breed are within --max-related 6/25.\n")
    expect run_on_breeders(doubted_father, "{options} --max-related 24% --cages 2").stdout
      .ends_with("no pairing that you allow within --max-related 6/25 would reveal anything.\n")
    expect run_on_breeders(doubted_father, "{options} --cages 1 --keep Son,Sari")
      == refused("can't --keep Sari and Son: they're too related, at 25.00%, for --max-related 0")

    allowed = run_on_breeders(doubted_father, "{options} --max-related 25%").stdout
    expect allowed.contains("  Son   Ayu      25.00%  ")
    expect allowed.contains("  Son   Sari     25.00%  ")
  })
}

test "birds still count as related if a doubt cuts them off from ancestors that get no odds"
    with scenarios {
  rows = "A,m,pale,, B,f,pale,, Odd,,ordinary,A,B C,m,,A,B D,f,,A,B Cock,m,,C, Hen,f,,,D"
  options = "--color recessive --doubt C --doubt D"
  with_tool(() => {
    found = run_on_breeders(rows, "{options} --max-related 12.5%").stdout
    expect found.contains("no odds for the family of A, B, Odd.\n")
    expect found.contains("  Cock  Hen      12.50%  ")
    expect run_on_breeders(rows, "{options} --max-related 12%").stdout
      .contains("\nNo pairing to suggest")
  })
}

fn random_doubts(seed: u64, birds: [Bird]) -> List<Text> {
  var rng = random.new(seed +% 2)
  List.filled_by(rng.between(1, 3), _ => copy birds[rng.below(birds.size)].name)
}

fn run_doubting(doubted: [Text], birds: [Bird], options: Str) -> CommandResult {
  run_command(
    "- {options}{doubted.map(name => " --doubt {name}").join("")}",
    input: "name,sex,looks,father,mother,breed\n{rows_of(birds)}",
  )
}

test "with doubts, the odds are the model's for blank cells, and relatedness is as written" (
  seed: u64,
  color: Inheritance,
  sixteenths: Sixteenths,
) with scenarios {
  written = half_sexed(seed, random_birds(seed, 10))
  with_tool(() => {
    expect_model_report(seed, color, written, random_doubts(seed, written), sixteenths)
  })
}

// Random doubts seldom hide all of a bird's chicks, so each unsexed bird gets some to doubt.
test "the report is the model's if the colors give a doubted bird's parent either sex" (
  seed: u64,
  sixteenths: Sixteenths,
) with scenarios {
  var rng = random.new(seed), written = bred_birds(seed, :sex_linked, 10, kept_one_in: 10)
  for parent in 0..10 {
    if written[parent].sex is not none { continue }
    is_father = rng.below(2) == 0
    for _ in 0..rng.between(1, 2) {
      var chick = Bird { name: "b{written.size}", line: written.size + 2 }
      if is_father { chick.father = parent } else { chick.mother = parent }
      written.push(chick)
    }
  }

  doubted = written[10..].map(chick => copy chick.name)
  with_tool(() => expect_model_report(seed, :sex_linked, written, doubted, sixteenths))
}

fn expect_model_report(
  seed: u64,
  color: Inheritance,
  written: [Bird],
  doubted: [Text],
  sixteenths: Sixteenths,
) {
  gene = random_gene(seed, color)
  birds = model.with_roles(model.rubbed_out(written, doubted))
  rows = shuffled(seed, written)
  options = "--color {color.name.replace("_", "-")} --frequency {gene.frequency} --exact"
    + " --max-related {sixteenths}/16 --clutch 2 --top 100"

  found = run_doubting(doubted, rows, options)
  possible = expect_model_chances(found.stdout, gene, birds, model.rubbed_out(rows, doubted))
  expect found.exit_code == if possible.size == birds.size { 0 } else { 1 }
  sexed = model.with_certain_sexes(gene, only(birds, possible))
  expect printed_rows(found.stdout, 5, 0).map(row => row[1])
    == possible.map(at => sexed[at].sex.map(sex => copy sex.name) else "?")
  expect_model_pairings(found.stdout, gene, sexed, written, F64(sixteenths) / 16.0)
  expect found.stderr == model_warnings(rows, sexed)
}

fn model_warnings(rows: [Bird], sexed: [Bird]) -> Text {
  var warnings = ""
  for row, bird in rows {
    sex = sexed.first_where(shown => shown.name == bird.name)?.sex else continue
    chick = model.chick_against_sex(rows, row, sex) else continue
    role = if sex is :female { "father" } else { "mother" }
    warnings.add("aviary: {bird.name} isn't paired: it's {sex.name} by the colors,")
    warnings.add(" but the {role} of {rows[chick].name}, which is doubted\n")
  }

  warnings
}

// The conflicts, the families that get no odds and the table of birds.
fn findings(report: Str) -> List<Text> {
  report.split_text("\n\n")
    .map(section => copy section.trim_end())
    .filter(
      section => ["Impossible", "Too interbred", "Bird "].any(start => section.starts_with(start))
    )
}

test "with doubts, the conflicts and the table are just those of records with the cells blank" (
  seed: u64,
  color: Inheritance,
  max_cases: u8,
) with scenarios {
  birds = shuffled(seed, half_sexed(seed, random_birds(seed, 20)))
  doubted = random_doubts(seed, birds)
  options = "--color {color.name.replace("_", "-")} --exact --max-cases {4 * Int(max_cases) + 1}"
  with_tool(() => {
    found = run_doubting(doubted, birds, options)
    blank = run_doubting([], model.rubbed_out(birds, doubted), options)
    expect (found.exit_code, findings(found.stdout)) == (blank.exit_code, findings(blank.stdout))
  })
}

table Slip   | rows: Str {
  wrong_sex  | "A,f,,, B,,,A,"
  both_roles | "A,,,, B,,,A, C,,,,A"
  own_parent | "A,,,, B,,,B,A"
  ring       | "A,,,C, B,,,A, C,,,B,"
}

test "a slip is reported as without --doubt, and another family's doubt still counts"
    with scenarios {
  // The slip's family also has a conflict, and a bird that's linked to it only through B.
  rows = "{each(Slip.all).rows} M,,pale,, D,,pale,B,M E,,ordinary,D,M X,,pale,, Y,,pale,, Z,,ordinary,X,Y"
  doubts = each("A", "B", "D", "E", "A --doubt B --doubt D")
  with_tool(() => {
    found = run_on(rows, "--color recessive --doubt Z --doubt {doubts}")
    expect found.exit_code == 1
    expect findings(found.stdout) == [
      findings(run_on(rows, "--color recessive").stdout)[0],
      findings(run_on("X,,pale,, Y,,pale,, Z,,,,", "--color recessive").stdout)[0],
    ]
  })
}

test "a doubted name can't send the terminal a command" with scenarios {
  with_tool(() => {
    name = "A{Char(u8(27))}"
    found = run_on("{name},,,,", "--color recessive --doubt {name}")
    expect found.exit_code == 0 and not found.stdout.has(27)
  })
}
