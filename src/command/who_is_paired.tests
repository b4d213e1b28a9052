// Birds that get odds but no mate: those that are doubted, of a disputed sex, or never seen.
import server/scenarios { CommandResult, run_command }
import ../main { aviary, legend, pale_son, refused, run_on, with_tool }

// The colors make Putih a hen, but Jaka's row has it as a father.
const pale_father =
  "Bima,male,ordinary,, Sari,female,ordinary,, Putih,,pale,Bima,Sari Jaka,male,ordinary,Putih,"

const unseen_father =
  "Wild,,,, Sari,female,ordinary,, Ayu,female,ordinary,, Putih,female,pale,Wild,Sari"
    + " Jaka,male,ordinary,Wild,Ayu"

table DoubtedKeep | options: Str                               | message: Str {
  marked_no       | "--doubt Bima --keep Bima,Melati"          | "Bima and Melati: Bima is doubted"
  mate_marked_no  | "--doubt Melati --keep Bima,Melati"        | "Bima and Melati: Melati is doubted"
  unsexed         | "--doubt Kecil --keep Kecil,Raden"         | "Raden and Kecil: Kecil is doubted"
  too_related     | "--doubt Ayu --keep Jaka,Ayu"              | "Jaka and Ayu: Ayu is doubted"
  both            | "--doubt Ayu --doubt Jaka --keep Ayu,Jaka" | "Jaka and Ayu: Jaka is doubted"
}

table UnseenKeep | pair: Str           | reason: Str {
  marked_no      | "No and Hen"        | "No is marked no under breed"
  first_unseen   | "Blank and Retired" | "Blank's looks are blank, and it isn't marked yes under breed"
  cocks          | "Blank and Yes"     | "they're not surely a cock and a hen"
}

test "a plan leaves out the doubted birds, which are listed as in the records" with scenarios {
  input = """
    name,sex,looks,father,mother,breed
    Bima,male,ordinary,,,yes
    Sari,female,ordinary,,,yes
    "Putih, sold",male,pale,Bima,Sari,no
    Mega,female,pale,Bima,Sari,yes
    Jaka,male,ordinary,Bima,Sari,yes
    Salju,male,pale,,,yes
    Melati,female,ordinary,,,yes
    Wulan,female,ordinary,Salju,Melati,yes
    Raden,male,ordinary,,,yes
    """

  options = "- --color sex-linked --cages 3 --doubt wulan --doubt 'Putih, sold'"
  with_tool(() => {
    expect run_command(options, input: input) == CommandResult {
      stdout: """
        The color is sex-linked. Its gene's frequency in outside birds is taken to be 1/20.
        The odds ignore the looks and parents of Putih, sold, Wulan.

        Bird         Sex     Looks     Has the gene  Exactly
        Bima         male    ordinary          100%  1
        Sari         female  ordinary            0%  0
        Putih, sold  male    ?                9.75%  39/400
        Mega         female  colored           100%  1
        Jaka         male    ordinary        50.00%  1/2
        Salju        male    colored           100%  1
        Melati       female  ordinary            0%  0
        Wulan        female  ?                5.00%  1/20
        Raden        male    ordinary         9.52%  2/21

        The best plan for --cages 3 within --max-related 0, for a clutch of 4:

        Cage  Male   Female  Related    Reveals  Settles  Kept
           1  Jaka   Melati       0%  0.48 bits   34.18%  no
           2  Raden  Mega         0%  0.40 bits    8.93%  no

        Cages used: 2 of 3
        Reveals, added up: 0.88 bits
        Cages that settle a question, on average: 0.43

        {legend}

        """,
    }
  })
}

test "a doubted bird can't be kept" with scenarios {
  options = "- --color sex-linked --cages 2 --doubt Putih --keep Putih,Melati"
  with_tool(() => {
    expect run_command(options, input: pale_son)
      == refused("can't --keep Putih and Melati: Putih is doubted")
  })
}

test "a kept pair with a doubted bird is refused as doubted, whatever else is wrong with it"
    with scenarios {
  bad = each(DoubtedKeep.all)
  with_tool(() => {
    expect run_command("- --color recessive --cages 2 {bad.options}", input: aviary)
      == refused("can't --keep {bad.message}")
  })
}

test "a doubted bird's father isn't paired as a hen, though the table shows one" with scenarios {
  with_tool(() => {
    expect run_on("{pale_father} Raden,male,ordinary,,", "--color sex-linked --doubt Jaka")
      == CommandResult {
        stdout: """
          The color is sex-linked. Its gene's frequency in outside birds is taken to be 1/20.
          The odds ignore the looks and parents of Jaka.

          Bird   Sex     Looks     Has the gene  Exactly
          Bima   male    ordinary          100%  1
          Sari   female  ordinary            0%  0
          Putih  female  colored           100%  1
          Jaka   male    ?                9.75%  39/400
          Raden  male    ordinary         9.52%  2/21

          The best pairings within --max-related 0, for a clutch of 4:

          Rank  Male   Female  Related    Reveals  Settles
             1  Raden  Sari         0%  0.26 bits    6.51%

          {legend}

          """,
        stderr: "aviary: Putih isn't paired: it's female by the colors, but the father of Jaka,"
          + " which is doubted\n",
      }
  })
}

test "a doubted bird's mother isn't paired as a cock, though the table shows one" with scenarios {
  input = """
    name,sex,looks,father,mother,breed
    Bima,male,pale,,,
    Sari,female,ordinary,,,
    Jaka,,ordinary,Bima,Sari,
    Ayu,female,ordinary,,Jaka,
    Raden,male,ordinary,,,
    """

  options = "- --color sex-linked --doubt Ayu"
  with_tool(() => {
    expect run_command(options, input: input) == CommandResult {
      stdout: """
        The color is sex-linked. Its gene's frequency in outside birds is taken to be 1/20.
        The odds ignore the looks and parents of Ayu.

        Bird   Sex     Looks     Has the gene  Exactly
        Bima   male    colored           100%  1
        Sari   female  ordinary            0%  0
        Jaka   male    ordinary          100%  1
        Ayu    female  ?                5.00%  1/20
        Raden  male    ordinary         9.52%  2/21

        The best pairings within --max-related 0, for a clutch of 4:

        Rank  Male   Female  Related    Reveals  Settles
           1  Raden  Sari         0%  0.26 bits    6.51%

        {legend}

        """,
      stderr: "aviary: Jaka isn't paired: it's male by the colors, but the mother of Ayu,"
        + " which is doubted\n",
    }
  })
}

test "a doubted bird's mother can't be kept as a cock, nor as a hen" with scenarios {
  rows =
    "Bima,male,pale,, Sari,female,ordinary,, Jaka,,ordinary,Bima,Sari Ayu,female,ordinary,,Jaka"
      + " Melati,female,ordinary,, Raden,male,ordinary,,"

  mate = each("Melati", "Raden")
  with_tool(() => {
    expect run_on(rows, "--color sex-linked --doubt Ayu --cages 1 --keep Jaka,{mate}")
      == refused("can't --keep Jaka and {mate}: they're not surely a cock and a hen")
  })
}

test "a disputed sex is warned of whenever the table shows the bird, with its first doubted chick"
    with scenarios {
  rows = "Early,,,Putih, {pale_father}"
  options = "--color sex-linked --doubt Jaka --doubt Early"
  warning = "aviary: Putih isn't paired: it's female by the colors, but the father of Early,"
    + " which is doubted\n"

  with_tool(() => {
    planned = run_on("{rows} Raden,m,ordinary,,", "{options} --cages 2")
    expect planned.stderr == warning
    expect planned.stdout.contains("  Raden  Sari ") and planned.stdout.contains("used: 1 of 2")

    unplanned = run_on("{rows} X,,,X,", "{options} --cages 2 --keep X,Sari")
    expect (unplanned.exit_code, unplanned.stderr) == (1, warning)

    no_odds = run_on("{rows} Son,m,pale,Bima,Sari", options)
    expect (no_odds.exit_code, no_odds.stderr) == (1, "")
  })
}

test "a father that nobody saw gets odds, but no cage" with scenarios {
  with_tool(() => {
    expect run_on(unseen_father, "--color recessive --cages 2") == CommandResult {
      stdout: """
        The color is recessive. Its gene's frequency in outside birds is taken to be 1/20.

        Bird   Sex     Looks     Has the gene  Exactly
        Wild   male    ?                 100%  1
        Sari   female  ordinary          100%  1
        Ayu    female  ordinary         7.20%  59/819
        Putih  female  colored           100%  1
        Jaka   male    ordinary        53.60%  439/819

        The best plan for --cages 2 within --max-related 0, for a clutch of 4:

        Cage  Male  Female  Related    Reveals  Settles  Kept
           1  Jaka  Sari         0%  0.47 bits   36.64%  no

        Cages used: 1 of 2
        Reveals, added up: 0.47 bits
        Cages that settle a question, on average: 0.37

        {legend}

        """,
    }

    expect run_on(unseen_father, "--color recessive --cages 2 --keep Wild,Ayu") == refused(
      "can't --keep Wild and Ayu: Wild's looks are blank, and it isn't marked yes under breed"
    )
  })
}

test "a bird whose looks are blank is paired only if it's marked yes" with scenarios {
  input = """
    name,sex,looks,father,mother,breed
    Putih,female,pale,,,
    Raden,male,ordinary,,,
    Tegar,male,,,,yes
    Gilang,male,{each("?", "unknown")},,,
    Surya,male,,,,
    """

  with_tool(() => {
    expect run_command("- --color recessive", input: input) == CommandResult {
      stdout: """
        The color is recessive. Its gene's frequency in outside birds is taken to be 1/20.

        Bird    Sex     Looks     Has the gene  Exactly
        Putih   female  colored           100%  1
        Raden   male    ordinary         9.52%  2/21
        Tegar   male    ?                9.75%  39/400
        Gilang  male    ?                9.75%  39/400
        Surya   male    ?                9.75%  39/400

        The best pairings within --max-related 0, for a clutch of 4:

        Rank  Male   Female  Related    Reveals  Settles
           1  Tegar  Putih        0%  0.42 bits    9.16%
           2  Raden  Putih        0%  0.40 bits    8.93%

        {legend}

        """,
    }
  })
}

test "an unseen bird can be kept if it's marked yes, and one marked no is refused as that"
    with scenarios {
  input = "name,sex,looks,father,mother,breed\nNo,m,,,,no\nBlank,m,,,,\nYes,m,,,,Y\n"
    + "Hen,f,pale,,,\nRetired,f,pale,,,no"

  options = "- --color recessive --cages 1 --keep"
  bad = each(UnseenKeep.all)
  with_tool(() => {
    expect run_command("{options} Yes,Hen", input: input).stdout.contains("   1  Yes   Hen ")
    expect run_command("{options} {bad.pair.replace(" and ", ",")}", input: input)
      == refused("can't --keep {bad.pair}: {bad.reason}")
  })
}

test "an unseen bird that's marked no is refused as that, whichever bird is named first"
    with scenarios {
  input = "name,sex,looks,father,mother,breed\nBima,male,,,,no\nSari,female,ordinary,,,\n"
  with_tool(() => {
    expect run_command("- --color recessive --cages 1 --keep Sari,Bima", input: input)
      == refused("can't --keep Bima and Sari: Bima is marked no under breed")
  })
}
