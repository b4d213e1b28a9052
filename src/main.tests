// Runs the real main on a simulated machine. The tests are in command/, with a file for each
// subject, and these are the helpers and the flocks that they share.
import server/scenarios { CommandResult, run_command }
import ./records { Bird }

pub fn with_tool(scene: fn()) { scenarios.run(main, autostart: false, scene) }

// Each row is "name,sex,looks,father,mother", and rows are separated by spaces.
pub fn run_on(rows: Str, options: Str) -> CommandResult {
  run_command("- {options}", input: "name,sex,looks,father,mother\n{rows.replace(" ", "\n")}")
}

// The same, with every bird marked `yes`, so that one whose looks are blank can be paired.
pub fn run_on_breeders(rows: Str, options: Str) -> CommandResult {
  marked = rows.replace(" ", ",yes\n")
  run_command("- {options}", input: "name,sex,looks,father,mother,breed\n{marked},yes")
}

pub fn run_doubting(doubted: [Text], birds: [Bird], options: Str) -> CommandResult {
  run_command("- {options}{doubted.map(name => " --doubt {name}").join("")}", input: csv_of(birds))
}

fn csv_of(birds: [Bird]) -> Text {
  rows = birds.map(bird => [
    copy bird.name,
    bird.sex.map(sex => copy sex.name) else "",
    bird.looks.map(looks => copy looks.name) else "",
    bird.father.map(at => copy birds[at].name) else "",
    bird.mother.map(at => copy birds[at].name) else "",
    bird.breed.map(breed => copy breed.name) else "",
  ])

  "name,sex,looks,father,mother,breed\n{rows.map(cells => cells.join(",")).join("\n")}"
}

pub fn refused(message: Str) -> CommandResult {
  CommandResult { exit_code: 2, stderr: "aviary: {message}\n" }
}

// The last two lines of every ranking and plan.
pub const legend = """
  Reveals: what the clutch would tell you on average. 1 bit answers a fifty-fifty question.
  Settles: the chance that it proves whether a doubtful parent has the gene.
  """

pub const pale_chick =
  "Putih,,pale,Bima,Sari Bima,,ordinary,, Sari,,ordinary,, Ayu,f,ordinary,Bima,Sari"

pub const aviary = """
  name,sex,looks,father,mother,breed
  Bima,male,ordinary,,,no
  Sari,female,ordinary,,,yes
  Putih,female,pale,Bima,Sari,yes
  Jaka,male,ordinary,Bima,Sari,yes
  Ayu,female,ordinary,Bima,Sari,yes
  Raden,male,ordinary,,,yes
  Melati,female,ordinary,,,yes
  Kecil,,ordinary,Jaka,Melati,
  Gilang,male,ordinary,Raden,Ayu,yes
  """

// With a sex-linked color, an ordinary hen can't have a pale son.
pub const pale_son = """
  name,sex,looks,father,mother,breed
  Bima,male,ordinary,,,yes
  Sari,female,ordinary,,,yes
  Putih,male,pale,Bima,Sari,yes
  Mega,female,pale,Bima,Sari,yes
  Jaka,male,ordinary,Bima,Sari,yes
  Melati,female,ordinary,,,yes
  """
