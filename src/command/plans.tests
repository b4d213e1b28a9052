// Planning the cages with --cages.
import server/scenarios { CommandResult, run_command }
import ../main { aviary, legend, refused, run_on, run_on_breeders, with_tool }

test "a plan takes the ranking's place, and --top has no effect on it" with scenarios {
  options = "- --color recessive --max-related 25% --top 1 --cages 3"
  with_tool(() => {
    expect run_command(options, input: aviary) == CommandResult {
      stdout: """
        The color is recessive. Its gene's frequency in outside birds is taken to be 1/20.

        Bird    Sex     Looks     Has the gene  Exactly
        Bima    male    ordinary          100%  1
        Sari    female  ordinary          100%  1
        Putih   female  colored           100%  1
        Jaka    male    ordinary        66.13%  41/62
        Ayu     female  ordinary        66.13%  41/62
        Raden   male    ordinary         8.06%  5/62
        Melati  female  ordinary         8.06%  5/62
        Kecil   ?       ordinary        35.48%  11/31
        Gilang  male    ordinary        35.48%  11/31

        The best plan for --cages 3 within --max-related 1/4, for a clutch of 4:

        Cage  Male    Female  Related    Reveals  Settles  Kept
           1  Gilang  Putih    25.00%  0.80 bits   33.27%  no
           2  Raden   Sari         0%  0.24 bits    5.51%  no
           3  Jaka    Melati       0%  0.17 bits    3.31%  no

        Cages used: 3 of 3
        Reveals, added up: 1.20 bits
        Cages that settle a question, on average: 0.42

        {legend}

        """,
    }
  })
}

test "a plan can beat picking down the ranking" with scenarios {
  input = """
    name,sex,looks,father,mother,breed
    Bima,male,ordinary,,,no
    Sari,female,ordinary,,,no
    Pucat,male,pale,Bima,Sari,no
    Jaka,male,ordinary,Bima,Sari,
    Ayu,female,ordinary,Bima,Sari,
    Surya,male,ordinary,Tua,,
    Tua,male,ordinary,,,no
    Mega,female,pale,Tua,,no
    Putih,female,pale,,,
    """

  options = "- --color recessive --cages 2"
  with_tool(() => {
    expect run_command(options, input: input) == CommandResult {
      stdout: """
        The color is recessive. Its gene's frequency in outside birds is taken to be 1/20.

        Bird   Sex     Looks     Has the gene  Exactly
        Bima   male    ordinary          100%  1
        Sari   female  ordinary          100%  1
        Pucat  male    colored           100%  1
        Jaka   male    ordinary        66.67%  2/3
        Ayu    female  ordinary        66.67%  2/3
        Surya  male    ordinary        51.28%  20/39
        Tua    male    ordinary          100%  1
        Mega   female  colored           100%  1
        Putih  female  colored           100%  1

        The best plan for --cages 2 within --max-related 0, for a clutch of 4:

        Cage  Male   Female  Related    Reveals  Settles  Kept
           1  Jaka   Putih        0%  0.73 bits   62.50%  no
           2  Surya  Ayu          0%  0.48 bits   23.37%  no

        Cages used: 2 of 2
        Reveals, added up: 1.21 bits
        Cages that settle a question, on average: 0.86

        {legend}

        """,
    }
  })
}

test "a plan uses the families that get odds, and leaves a cage empty if that's best"
    with scenarios {
  input = """
    name,sex,looks,father,mother,breed
    Tua,male,ordinary,,,no
    Mega,female,pale,Tua,,no
    Surya,male,ordinary,Tua,,
    Putih,female,pale,,,
    Induk,female,ordinary,,,no
    Raden,male,ordinary,,Induk,
    Melati,female,ordinary,,Induk,
    Biru,male,pale,,,
    Awan,female,pale,,,
    Kecil,,ordinary,Biru,Awan,
    """

  options = "- --color recessive --cages 2"
  with_tool(() => {
    expect run_command(options, input: input) == CommandResult {
      exit_code: 1,
      stdout: """
        The color is recessive. Its gene's frequency in outside birds is taken to be 1/20.

        Impossible records, so no odds for the family of Biru, Awan, Kecil.
          These can't all be true:
            Biru (line 9) is colored and male
            Awan (line 10) is colored and female
            Kecil (line 11) is ordinary, a chick of Biru and Awan

        Bird    Sex     Looks     Has the gene  Exactly
        Tua     male    ordinary          100%  1
        Mega    female  colored           100%  1
        Surya   male    ordinary        51.28%  20/39
        Putih   female  colored           100%  1
        Induk   female  ordinary         9.10%  1521/16721
        Raden   male    ordinary         9.21%  1540/16721
        Melati  female  ordinary         9.21%  1540/16721

        The best plan for --cages 2 within --max-related 0, for a clutch of 4:

        Cage  Male   Female  Related    Reveals  Settles  Kept
           1  Surya  Putih        0%  0.83 bits   48.08%  no

        Cages used: 1 of 2
        Reveals, added up: 0.83 bits
        Cages that settle a question, on average: 0.48

        {legend}

        """,
    }
  })
}

test "a plan's totals are 0 only if they're nothing" with scenarios {
  chicks = List.filled_by(1100, i => "C{i},,ordinary,A,B").join(" ")
  with_tool(() => {
    expect run_on("A,,ordinary,, B,,colored,, {chicks}", "--color recessive --cages 1").stdout
      .contains("added up: <0.01 bits\nCages that settle a question, on average: <0.01\n")
    expect run_on_breeders(
      "P,,colored,, A,m,,P, B,f,colored,,",
      "--color recessive --cages 1",
    ).stdout.contains("on average: 0\n")
  })
}

test "a plan with no pair is one line" with scenarios {
  input = """
    name,sex,looks,father,mother,breed
    Bima,male,ordinary,,,no
    Putih,female,pale,Bima,,
    Jaka,male,ordinary,Bima,,
    Raden,male,ordinary,,,
    """

  options = "- --color recessive --cages 2 --apart Putih,Raden"
  with_tool(() => {
    expect run_command(options, input: input) == CommandResult {
      stdout: """
        The color is recessive. Its gene's frequency in outside birds is taken to be 1/20.

        Bird   Sex     Looks     Has the gene  Exactly
        Bima   male    ordinary          100%  1
        Putih  female  colored           100%  1
        Jaka   male    ordinary        51.28%  20/39
        Raden  male    ordinary         9.52%  2/21

        No plan: no pairing that you allow within --max-related 0 would reveal anything.

        """,
    }
  })
}

test "there may be any number of cages from 1 up" with scenarios {
  most = Int.max_value()
  with_tool(() => {
    expect run_command("- --color recessive --cages {most}", input: aviary).stdout
      .contains("Cages used: 2 of {most}\n")
    expect run_command("- --color recessive --cages 0", input: aviary)
      == refused("--cages must be at least 1 (see --help)")
  })
}

test "if no family gets odds, there's no plan, as there's no ranking" with scenarios {
  with_tool(() => {
    expect run_on("A,,,A,", "--color recessive --cages 1") == run_on("A,,,A,", "--color recessive")
  })
}
