// Setting rows aside with --doubt.
import server/scenarios { CommandResult, run_command }
import ../genetics { Inheritance }
import ../main { legend, pale_son, refused, run_doubting, run_on, run_on_breeders, with_tool }
import ../model
import ../samples { half_sexed, random_birds, random_doubts, shuffled }

// Son's only link to Sari and Ayu is through his father, Putih.
const doubted_father =
  "Bima,m,ordinary,, Sari,f,ordinary,, Putih,m,pale,Bima,Sari Ayu,f,,Bima,Sari Son,m,,Putih,"

table Slip   | rows: Str {
  wrong_sex  | "A,f,,, B,,,A,"
  both_roles | "A,,,, B,,,A, C,,,,A"
  own_parent | "A,,,, B,,,B,A"
  ring       | "A,,,C, B,,,A, C,,,B,"
}

// The conflicts, the families that get no odds and the table of birds.
fn findings(report: Str) -> List<Text> {
  report.split_text("\n\n")
    .map(section => copy section.trim_end())
    .filter(
      section => ["Impossible", "Too interbred", "Bird "].any(start => section.starts_with(start))
    )
}

test "the odds come back once the wrong row is doubted" with scenarios {
  options = "- --color sex-linked --doubt Putih"
  with_tool(() => {
    expect run_command(options, input: pale_son) == CommandResult {
      stdout: """
        The color is sex-linked. Its gene's frequency in outside birds is taken to be 1/20.
        The odds ignore the looks and parents of Putih.

        Bird    Sex     Looks     Has the gene  Exactly
        Bima    male    ordinary          100%  1
        Sari    female  ordinary            0%  0
        Putih   male    ?                9.75%  39/400
        Mega    female  colored           100%  1
        Jaka    male    ordinary        50.00%  1/2
        Melati  female  ordinary            0%  0

        The best pairings within --max-related 0, for a clutch of 4:

        Rank  Male  Female  Related    Reveals  Settles
           1  Jaka  Melati       0%  0.48 bits   34.18%

        {legend}

        """,
    }
  })
}

test "a doubted name that no bird has is refused" with scenarios {
  with_tool(() => {
    expect run_command("- --color sex-linked --doubt Putih --doubt Gilang", input: pale_son)
      == refused(`--doubt: no bird is called "Gilang"`)
  })
}

test "a doubted name can't send the terminal a command" with scenarios {
  with_tool(() => {
    name = "A{Char(u8(27))}"
    found = run_on("{name},,,,", "--color recessive --doubt {name}")
    expect found.exit_code == 0 and not found.stdout.has(27)
  })
}

test "a doubted bird's chicks still count, and naming it again changes nothing" with scenarios {
  input = """
    name,sex,looks,father,mother,breed
    Salju,,pale,,,yes
    Putih,female,pale,,,yes
    Jaka,male,ordinary,Salju,Putih,yes
    Ayu,female,ordinary,Salju,Putih,yes
    Mega,female,pale,Salju,Putih,yes
    Raden,male,ordinary,,,yes
    """

  options = "- --color recessive --doubt ' SALJU ' --doubt salju"
  with_tool(() => {
    expect run_command(options, input: input) == CommandResult {
      stdout: """
        The color is recessive. Its gene's frequency in outside birds is taken to be 1/20.
        The odds ignore the looks and parents of Salju.

        Bird   Sex     Looks     Has the gene  Exactly
        Salju  male    ?                 100%  1
        Putih  female  colored           100%  1
        Jaka   male    ordinary          100%  1
        Ayu    female  ordinary          100%  1
        Mega   female  colored           100%  1
        Raden  male    ordinary         9.52%  2/21

        The best pairings within --max-related 0, for a clutch of 4:

        Rank  Male   Female  Related    Reveals  Settles
           1  Raden  Putih        0%  0.40 bits    8.93%
           2  Raden  Mega         0%  0.40 bits    8.93%
           3  Raden  Ayu          0%  0.26 bits    6.51%

        {legend}

        """,
    }
  })
}

test "a doubted bird's parents tell nothing about its chicks" with scenarios {
  input = """
    name,sex,looks,father,mother,breed
    Bima,male,ordinary,,,no
    Sari,female,ordinary,,,no
    Putih,male,pale,Bima,Sari,no
    Melati,female,ordinary,,,no
    Jaka,male,ordinary,Putih,Melati,yes
    Kecil,,ordinary,Putih,Melati,yes
    Mega,female,pale,,,yes
    """

  options = "- --color sex-linked --doubt Putih"
  with_tool(() => {
    expect run_command(options, input: input) == CommandResult {
      stdout: """
        The color is sex-linked. Its gene's frequency in outside birds is taken to be 1/20.
        The odds ignore the looks and parents of Putih.

        Bird    Sex     Looks     Has the gene  Exactly
        Bima    male    ordinary         9.52%  2/21
        Sari    female  ordinary            0%  0
        Putih   male    ?                7.44%  29/390
        Melati  female  ordinary            0%  0
        Jaka    male    ordinary         3.78%  59/1560
        Kecil   ?       ordinary         2.56%  1/39
        Mega    female  colored           100%  1

        The best pairings within --max-related 0, for a clutch of 4:

        Rank  Male  Female  Related    Reveals  Settles
           1  Jaka  Mega         0%  0.21 bits    3.55%

        {legend}

        """,
    }
  })
}

test "a conflict that's left takes the odds only from the birds that are still linked to it"
    with scenarios {
  input = """
    name,sex,looks,father,mother,breed
    Salju,male,pale,,,yes
    Putih,female,pale,,,yes
    Jaka,male,ordinary,Salju,Putih,yes
    Ayu,female,ordinary,Salju,Putih,yes
    Raden,male,ordinary,,,yes
    Mega,female,pale,,,yes
    """

  options = "- --color recessive --doubt Jaka"
  with_tool(() => {
    expect run_command(options, input: input) == CommandResult {
      exit_code: 1,
      stdout: """
        The color is recessive. Its gene's frequency in outside birds is taken to be 1/20.
        The odds ignore the looks and parents of Jaka.

        Impossible records, so no odds for the family of Salju, Putih, Ayu.
          These can't all be true:
            Salju (line 2) is colored and male
            Putih (line 3) is colored and female
            Ayu (line 5) is ordinary and female, a chick of Salju and Putih

        Bird   Sex     Looks     Has the gene  Exactly
        Jaka   male    ?                9.75%  39/400
        Raden  male    ordinary         9.52%  2/21
        Mega   female  colored           100%  1

        The best pairings within --max-related 0, for a clutch of 4:

        Rank  Male   Female  Related    Reveals  Settles
           1  Raden  Mega         0%  0.40 bits    8.93%

        {legend}

        """,
    }
  })
}

test "with doubts, the conflicts and the table are just those of records with the cells blank" (
  seed: u64,
  color: Inheritance,
  max_cases: u8,
) with scenarios {
  birds = shuffled(seed, half_sexed(seed, random_birds(seed, 20)))
  doubted = random_doubts(seed, birds)
  options = "--color {color.name.replace("_", "-")} --exact --max-cases {4 * Int(max_cases) + 1}"
  with_tool(() => {
    found = run_doubting(doubted, birds, options)
    blank = run_doubting([], model.rubbed_out(birds, doubted), options)
    expect (found.exit_code, findings(found.stdout)) == (blank.exit_code, findings(blank.stdout))
  })
}

test "a doubt doesn't hide a parent of the wrong sex" with scenarios {
  input = """
    name,sex,looks,father,mother,breed
    Bima,male,ordinary,,,yes
    Sari,female,ordinary,,,yes
    Jaka,male,ordinary,Sari,,yes
    Ayu,female,ordinary,Bima,Sari,yes
    Raden,male,ordinary,,,yes
    Mega,female,pale,,,yes
    """

  options = "- --color recessive --doubt Jaka"
  with_tool(() => {
    expect run_command(options, input: input) == CommandResult {
      exit_code: 1,
      stdout: """
        The color is recessive. Its gene's frequency in outside birds is taken to be 1/20.
        The odds ignore the looks and parents of Jaka.

        Impossible records, so no odds for the family of Bima, Sari, Jaka, Ayu.
          Sari (line 3) is female, but is the father of Jaka (line 4).

        Bird   Sex     Looks     Has the gene  Exactly
        Raden  male    ordinary         9.52%  2/21
        Mega   female  colored           100%  1

        The best pairings within --max-related 0, for a clutch of 4:

        Rank  Male   Female  Related    Reveals  Settles
           1  Raden  Mega         0%  0.40 bits    8.93%

        {legend}

        """,
    }
  })
}

test "a slip is reported as without --doubt, and another family's doubt still counts"
    with scenarios {
  // The slip's family also has a conflict, and a bird that's linked to it only through B.
  rows = "{each(Slip.all).rows} M,,pale,, D,,pale,B,M E,,ordinary,D,M X,,pale,, Y,,pale,, Z,,ordinary,X,Y"
  doubts = each("A", "B", "D", "E", "A --doubt B --doubt D")
  with_tool(() => {
    found = run_on(rows, "--color recessive --doubt Z --doubt {doubts}")
    expect found.exit_code == 1
    expect findings(found.stdout) == [
      findings(run_on(rows, "--color recessive").stdout)[0],
      findings(run_on("X,,pale,, Y,,pale,, Z,,,,", "--color recessive").stdout)[0],
    ]
  })
}

test "birds that are related through a doubted bird still count as related" with scenarios {
  with_tool(() => {
    options = "--color sex-linked --doubt Putih --doubt Bima"
    expect run_on_breeders(doubted_father, "{options} --max-related 24%").stdout
      .ends_with("no male and female that can breed are within --max-related 6/25.\n")
    expect run_on_breeders(doubted_father, "{options} --max-related 24% --cages 2").stdout
      .ends_with("no pairing that you allow within --max-related 6/25 would reveal anything.\n")
    expect run_on_breeders(doubted_father, "{options} --cages 1 --keep Son,Sari")
      == refused("can't --keep Sari and Son: they're too related, at 25.00%, for --max-related 0")

    allowed = run_on_breeders(doubted_father, "{options} --max-related 25%").stdout
    expect allowed.contains("  Son   Ayu      25.00%  ")
    expect allowed.contains("  Son   Sari     25.00%  ")
  })
}

test "birds still count as related if a doubt cuts them off from ancestors that get no odds"
    with scenarios {
  rows = "A,m,pale,, B,f,pale,, Odd,,ordinary,A,B C,m,,A,B D,f,,A,B Cock,m,,C, Hen,f,,,D"
  options = "--color recessive --doubt C --doubt D"
  with_tool(() => {
    found = run_on_breeders(rows, "{options} --max-related 12.5%").stdout
    expect found.contains("no odds for the family of A, B, Odd.\n")
    expect found.contains("  Cock  Hen      12.50%  ")
    expect run_on_breeders(rows, "{options} --max-related 12%").stdout
      .contains("\nNo pairing to suggest")
  })
}
