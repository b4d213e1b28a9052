// The usual report: each bird's chance, and then the best pairings.
import server/scenarios { CommandResult, run_command }
import ../main { legend, pale_chick, refused, run_on, run_on_breeders, with_tool }

// At a tiny frequency, the fractions of Bima and Sari are too long for the table.
const one_pale_hen = """
  name,sex,looks,father,mother,breed
  Bima,male,ordinary,,,no
  Sari,female,ordinary,,,no
  Jaka,male,ordinary,Bima,Sari,
  Putih,female,pale,,,
  Melati,female,ordinary,,,no
  Kecil,,ordinary,Jaka,Melati,
  """

test "each bird's chance is printed in the order of the records, and then the pairings"
    with scenarios {
  with_tool(() => {
    expect run_on("{pale_chick} Jaka,m,ordinary,,", "--color recessive --frequency 10%")
      == CommandResult {
        stdout: """
          The color is recessive. Its gene's frequency in outside birds is taken to be 1/10.

          Bird   Sex     Looks     Has the gene  Exactly
          Putih  ?       colored           100%  1
          Bima   male    ordinary          100%  1
          Sari   female  ordinary          100%  1
          Ayu    female  ordinary        66.67%  2/3
          Jaka   male    ordinary        18.18%  2/11

          The best pairings within --max-related 0, for a clutch of 4:

          Rank  Male  Female  Related    Reveals  Settles
             1  Jaka  Sari         0%  0.38 bits   12.43%
             2  Jaka  Ayu          0%  0.30 bits    8.29%

          {legend}

          """,
      }
  })
}

test "a long fraction is printed only with --exact" with scenarios {
  chicks = List.filled_by(100, i => "C{i},,ordinary,A,B").join(" ")
  with_tool(() => {
    rows = "A,,ordinary,, B,,colored,, {chicks}"
    options = "--color recessive --frequency 1/3"
    expect run_on(rows, options).stdout.contains("<0.01%  (see --exact)\n")
    expect run_on(rows, "{options} --exact").stdout
      .contains("<0.01%  1/1267650600228229401496703205377\n")
  })
}

test "a tiny chance is never shown as 0, and just the long fractions are left out" with scenarios {
  options = "- --color recessive --frequency 1/999999999"
  with_tool(() => {
    expect run_command(options, input: one_pale_hen) == CommandResult {
      stdout: """
        The color is recessive. Its gene's frequency in outside birds is taken to be 1/999999999.

        Bird    Sex     Looks     Has the gene  Exactly
        Bima    male    ordinary        <0.01%  (see --exact)
        Sari    female  ordinary        <0.01%  (see --exact)
        Jaka    male    ordinary        <0.01%  1999999999/1000000000999999999
        Putih   female  colored           100%  1
        Melati  female  ordinary        <0.01%  2000000001/1000000000999999999
        Kecil   ?       ordinary        <0.01%  1999999999/1000000000999999999

        The best pairings within --max-related 0, for a clutch of 4:

        Rank  Male  Female  Related     Reveals  Settles
           1  Jaka  Putih        0%  <0.01 bits   <0.01%

        {legend}

        """,
    }
  })
}

test "--exact widens the table for the longest fraction" with scenarios {
  options = "- --color recessive --frequency 1/999999999 --exact"
  with_tool(() => {
    expect run_command(options, input: one_pale_hen) == CommandResult {
      stdout: """
        The color is recessive. Its gene's frequency in outside birds is taken to be 1/999999999.

        Bird    Sex     Looks     Has the gene  Exactly
        Bima    male    ordinary        <0.01%  1999999998500000000/999999999999999998000000001
        Sari    female  ordinary        <0.01%  1999999998500000000/999999999999999998000000001
        Jaka    male    ordinary        <0.01%  1999999999/1000000000999999999
        Putih   female  colored           100%  1
        Melati  female  ordinary        <0.01%  2000000001/1000000000999999999
        Kecil   ?       ordinary        <0.01%  1999999999/1000000000999999999

        The best pairings within --max-related 0, for a clutch of 4:

        Rank  Male  Female  Related     Reveals  Settles
           1  Jaka  Putih        0%  <0.01 bits   <0.01%

        {legend}

        """,
    }
  })
}

test "the keeper chooses how related a pair may be, the clutch and the ranking" with scenarios {
  with_tool(() => {
    father_and_daughter = "1  Bima  Ayu      50.00%  0.11 bits   16.67%\n\n"
    options = "--color recessive --clutch 1 --top 1 --rank-by settles --max-related"
    expect run_on(pale_chick, "{options} 50%").stdout.contains(father_and_daughter)
    expect run_on(pale_chick, "{options} 49.9%").stdout
      .ends_with("No pairing within --max-related 499/1000 would reveal anything.\n")
    expect run_on(pale_chick, "{options} 12.5") == refused(
      "--max-related must be a percentage such as 12.5%, or a fraction such as 1/8 (see --help)"
    )
  })
}

test "--rank-by settles puts the likeliest proof first, though another reveals more"
    with scenarios {
  input = """
    name,sex,looks,father,mother,breed
    Bima,male,ordinary,,,no
    Sari,female,ordinary,,,no
    Pucat,,pale,Bima,Sari,no
    Tegar,male,ordinary,Bima,Sari,
    Jaka,male,ordinary,Bima,Sari,
    Putih,female,pale,,,
    Kecil,,ordinary,Tegar,Putih,
    Raden,male,ordinary,,,
    """

  options = "- --color recessive --frequency 10% --clutch 1 --rank-by settles --top 2"
  with_tool(() => {
    expect run_command(options, input: input) == CommandResult {
      stdout: """
        The color is recessive. Its gene's frequency in outside birds is taken to be 1/10.

        Bird   Sex     Looks     Has the gene  Exactly
        Bima   male    ordinary          100%  1
        Sari   female  ordinary          100%  1
        Pucat  ?       colored           100%  1
        Tegar  male    ordinary        50.00%  1/2
        Jaka   male    ordinary        66.67%  2/3
        Putih  female  colored           100%  1
        Kecil  ?       ordinary          100%  1
        Raden  male    ordinary        18.18%  2/11

        The best pairings within --max-related 0, for a clutch of 1:

        Rank  Male   Female  Related    Reveals  Settles
           1  Jaka   Putih        0%  0.25 bits   33.33%
           2  Tegar  Putih        0%  0.31 bits   25.00%

        {legend}

        """,
    }
  })
}

test "Settles is 0% only if no clutch could prove anything, and is never 100%" with scenarios {
  chicks = List.filled_by(1100, i => "C{i},,ordinary,A,B").join(" ")
  with_tool(() => {
    expect run_on("A,,ordinary,, B,,colored,, {chicks}", "--color recessive").stdout
      .contains("<0.01 bits   <0.01%\n")

    // The cock that nobody saw has the gene, but may have one copy or two.
    unseen = "P,,colored,, A,m,,P, B,f,colored,,"
    expect run_on_breeders(unseen, "--color recessive").stdout.contains(" bits       0%\n")

    // An ordinary chick is all but certain, and would prove that this hen lacks the gene.
    expect run_on_breeders(
      "A,m,colored,, B,f,,,",
      "--color sex-linked --clutch 100 --frequency 0.001%",
    ).stdout.contains(" bits  >99.99%\n")
  })
}
