// Pairs that the keeper keeps together or apart in a plan.
import server/scenarios { CommandResult, run_command }
import ../main { aviary, legend, refused, run_on, with_tool }

table BadKeep | options: Str                                    | message: Str {
  siblings    | "--cages 3 --keep Jaka,Ayu"                     | "can't --keep Jaka and Ayu: they're too related, at 50.00%, for --max-related 1/4"
  retired     | "--cages 3 --keep Melati,Bima"                  | "can't --keep Bima and Melati: Bima is marked no under breed"
  cocks       | "--cages 3 --keep Jaka,Raden"                   | "can't --keep Jaka and Raden: they're not surely a cock and a hen"
  hens        | "--cages 3 --keep Ayu,Melati"                   | "can't --keep Ayu and Melati: they're not surely a cock and a hen"
  unsexed     | "--cages 3 --keep Kecil,Raden"                  | "can't --keep Raden and Kecil: they're not surely a cock and a hen"
  too_many    | "--cages 1 --keep Jaka,Melati --keep Raden,Ayu" | "--keep has 2 pairs, but --cages is only 1"
  no_cages    | "--keep Jaka,Melati"                            | "--keep needs --cages (see --help)"
}

test "a kept pair takes a cage, even if it would reveal nothing" with scenarios {
  input = """
    name,sex,looks,father,mother,breed
    Bima,male,ordinary,,,
    Sari,female,ordinary,,,
    Putih,,pale,Bima,Sari,
    Jaka,male,ordinary,Bima,Sari,
    Tegar,male,ordinary,Bima,Sari,
    "Raden, old",male,ordinary,,,
    Melati,female,ordinary,,,
    Wulan,female,pale,,,
    """

  options = `- --color sex-linked --cages 3 --keep 'sari, BIMA' --keep 'Putih,"Raden, old"' --apart Wulan,Jaka`
  with_tool(() => {
    expect run_command(options, input: input) == CommandResult {
      stdout: """
        The color is sex-linked. Its gene's frequency in outside birds is taken to be 1/20.

        Bird        Sex     Looks     Has the gene  Exactly
        Bima        male    ordinary          100%  1
        Sari        female  ordinary            0%  0
        Putih       female  colored           100%  1
        Jaka        male    ordinary        50.00%  1/2
        Tegar       male    ordinary        50.00%  1/2
        Raden, old  male    ordinary         9.52%  2/21
        Melati      female  ordinary            0%  0
        Wulan       female  colored           100%  1

        The best plan for --cages 3 within --max-related 0, for a clutch of 4:

        Cage  Male        Female  Related    Reveals  Settles  Kept
           1  Tegar       Wulan        0%  0.83 bits   46.88%  no
           2  Raden, old  Putih        0%  0.40 bits    8.93%  yes
           3  Bima        Sari         0%     0 bits       0%  yes

        Cages used: 3 of 3
        Reveals, added up: 1.23 bits
        Cages that settle a question, on average: 0.56

        {legend}

        """,
    }
  })
}

test "a plan of kept pairs that would reveal nothing adds up to 0" with scenarios {
  with_tool(() => {
    expect run_on("A,m,pale,, B,f,pale,,", "--color recessive --cages 2 --keep B,A").stdout
        .lines()[9..14]
      == [
        "   1  A     B            0%   0 bits       0%  yes",
        "",
        "Cages used: 1 of 2",
        "Reveals, added up: 0 bits",
        "Cages that settle a question, on average: 0",
      ]
  })
}

test "a pair that can't be kept is refused, with the reason and no report" with scenarios {
  bad = each(BadKeep.all)
  with_tool(() => {
    expect run_command("- --color recessive --max-related 25% {bad.options}", input: aviary)
      == refused(bad.message)
  })
}

test "there's no plan if a kept bird's family gets no odds" with scenarios {
  input = """
    name,sex,looks,father,mother,breed
    Jaka,,ordinary,,,
    Kecil,,ordinary,,Jaka,
    Mungil,,ordinary,Jaka,,
    Cilik,,ordinary,Jaka,,
    Raden,male,ordinary,,,
    Putih,female,pale,,,
    """

  options = "- --color recessive --cages 2 --keep Putih,Jaka"
  with_tool(() => {
    expect run_command(options, input: input) == CommandResult {
      exit_code: 1,
      stdout: """
        The color is recessive. Its gene's frequency in outside birds is taken to be 1/20.

        Impossible records, so no odds for the family of Jaka, Kecil, Mungil, Cilik.
          Jaka (line 2) is the father of Mungil (line 4) and the mother of Kecil (line 3).

        Bird   Sex     Looks     Has the gene  Exactly
        Raden  male    ordinary         9.52%  2/21
        Putih  female  colored           100%  1

        No plan, since the family of Jaka gets no odds.

        """,
    }
  })
}

test "the first kept bird with no odds is named, and no kept pair is then refused as not permitted"
    with scenarios {
  rows = "P,m,,, Q,m,,, X,,,X, Y,,,Y, Z,,,X, R,f,,, W,f,,,"
  options = "--color recessive --cages 3 --keep P,Q --keep Z,R --keep Y,W"
  with_tool(() => {
    found = run_on(rows, options)
    expect found.exit_code == 1
    expect found.stdout.ends_with("\n\nNo plan, since the family of Y gets no odds.\n")
    expect run_on(rows, "{options} --apart Q,P")
      == refused("P and Q are in both --keep and --apart")

    tangled = run_on("A,,,, B,,,, C,,,A,B", "--color recessive --max-cases 2 --cages 1 --keep B,A")
    expect tangled.exit_code == 4
    expect tangled.stdout.ends_with("\n\nNo plan, since the family of A gets no odds.\n")
  })
}

test "birds that are kept apart never share a cage, but each may have another mate" with scenarios {
  input = """
    name,sex,looks,father,mother,breed
    Bima,male,ordinary,,,no
    Sari,female,ordinary,,,no
    Pucat,,pale,Bima,Sari,no
    Jaka,male,ordinary,Bima,Sari,
    Tegar,male,ordinary,Bima,Sari,
    Gilang,male,ordinary,Bima,Sari,
    Mega,female,pale,,,
    Putih,female,pale,,,
    """

  options = "- --color recessive --rank-by settles --cages 3 --apart Jaka,Mega"
  with_tool(() => {
    expect run_command(options, input: input) == CommandResult {
      stdout: """
        The color is recessive. Its gene's frequency in outside birds is taken to be 1/20.

        Bird    Sex     Looks     Has the gene  Exactly
        Bima    male    ordinary          100%  1
        Sari    female  ordinary          100%  1
        Pucat   ?       colored           100%  1
        Jaka    male    ordinary        66.67%  2/3
        Tegar   male    ordinary        66.67%  2/3
        Gilang  male    ordinary        66.67%  2/3
        Mega    female  colored           100%  1
        Putih   female  colored           100%  1

        The best plan for --cages 3 within --max-related 0, for a clutch of 4:

        Cage  Male   Female  Related    Reveals  Settles  Kept
           1  Jaka   Putih        0%  0.73 bits   62.50%  no
           2  Tegar  Mega         0%  0.73 bits   62.50%  no

        Cages used: 2 of 3
        Reveals, added up: 1.46 bits
        Cages that settle a question, on average: 1.25

        {legend}

        """,
    }
  })
}

test "any two birds may be kept apart, but only in a plan" with scenarios {
  with_tool(() => {
    options = "- --color recessive --cages 2"
    expect run_command("{options} --apart Jaka,Raden --apart Bima,Kecil", input: aviary)
      == run_command(options, input: aviary)
    expect run_command("{options} --apart Jaka,Nobody", input: aviary)
      == refused(`--apart: no bird is called "Nobody"`)
    expect run_command("- --color recessive --apart Jaka,Melati", input: aviary)
      == refused("--apart needs --cages (see --help)")
  })
}
