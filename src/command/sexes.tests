// The sexes that the colors tell.
import server/scenarios { CommandResult, run_command }
import ../main { legend, with_tool }

test "the pale chick of two ordinary parents is shown and paired as a hen" with scenarios {
  input = """
    name,sex,looks,father,mother
    Bima,male,ordinary,,
    Sari,female,ordinary,,
    Putih,,pale,Bima,Sari
    Raden,male,ordinary,,
    """

  with_tool(() => {
    expect run_command("- --color sex-linked", input: input) == CommandResult {
      stdout: """
        The color is sex-linked. Its gene's frequency in outside birds is taken to be 1/20.

        Bird   Sex     Looks     Has the gene  Exactly
        Bima   male    ordinary          100%  1
        Sari   female  ordinary            0%  0
        Putih  female  colored           100%  1
        Raden  male    ordinary         9.52%  2/21

        The best pairings within --max-related 0, for a clutch of 4:

        Rank  Male   Female  Related    Reveals  Settles
           1  Raden  Putih        0%  0.40 bits    8.93%
           2  Raden  Sari         0%  0.26 bits    6.51%

        {legend}

        """,
    }
  })
}

test "a recessive color doesn't tell the sex of two ordinary parents' pale chick" with scenarios {
  input = """
    name,sex,looks,father,mother
    Bima,male,ordinary,,
    Sari,female,ordinary,,
    Putih,,pale,Bima,Sari
    Raden,male,ordinary,,
    """

  with_tool(() => {
    expect run_command("- --color recessive", input: input) == CommandResult {
      stdout: """
        The color is recessive. Its gene's frequency in outside birds is taken to be 1/20.

        Bird   Sex     Looks     Has the gene  Exactly
        Bima   male    ordinary          100%  1
        Sari   female  ordinary          100%  1
        Putih  ?       colored           100%  1
        Raden  male    ordinary         9.52%  2/21

        The best pairings within --max-related 0, for a clutch of 4:

        Rank  Male   Female  Related    Reveals  Settles
           1  Raden  Sari         0%  0.26 bits    6.51%

        {legend}

        """,
    }
  })
}

test "a bird that the colors sex is paired only within the limit, and if it can breed"
    with scenarios {
  input = """
    name,sex,looks,father,mother,breed
    Bima,male,ordinary,,,no
    Sari,female,ordinary,,,no
    Putih,,pale,Bima,Sari,
    Muda,,pale,Bima,Sari,no
    Jaka,male,ordinary,Bima,Sari,
    Kecil,,ordinary,Bima,Sari,
    Raden,male,ordinary,,,
    """

  with_tool(() => {
    expect run_command("- --color sex-linked --max-related 25%", input: input) == CommandResult {
      stdout: """
        The color is sex-linked. Its gene's frequency in outside birds is taken to be 1/20.

        Bird   Sex     Looks     Has the gene  Exactly
        Bima   male    ordinary          100%  1
        Sari   female  ordinary            0%  0
        Putih  female  colored           100%  1
        Muda   female  colored           100%  1
        Jaka   male    ordinary        50.00%  1/2
        Kecil  ?       ordinary        33.33%  1/3
        Raden  male    ordinary         9.52%  2/21

        The best pairings within --max-related 1/4, for a clutch of 4:

        Rank  Male   Female  Related    Reveals  Settles
           1  Raden  Putih        0%  0.40 bits    8.93%

        {legend}

        """,
    }
  })
}

test "a colored father's chicks are sexed by their looks, if they were seen" with scenarios {
  input = """
    name,sex,looks,father,mother
    Bima,male,pale,,
    Sari,female,ordinary,,
    Ayu,,pale,Bima,Sari
    Jaka,,ordinary,Bima,Sari
    Kecil,,,Bima,Sari
    Melati,female,,,
    """

  with_tool(() => {
    expect run_command("- --color sex-linked", input: input) == CommandResult {
      stdout: """
        The color is sex-linked. Its gene's frequency in outside birds is taken to be 1/20.

        Bird    Sex     Looks     Has the gene  Exactly
        Bima    male    colored           100%  1
        Sari    female  ordinary            0%  0
        Ayu     female  colored           100%  1
        Jaka    male    ordinary          100%  1
        Kecil   ?       ?                 100%  1
        Melati  female  ?                5.00%  1/20

        No pairing within --max-related 0 would reveal anything.

        """,
    }
  })
}

test "a mother's other chicks can tell a chick's sex" with scenarios {
  input = """
    name,sex,looks,father,mother,breed
    Bima,male,pale,,,no
    Sari,female,,,,no
    Jaka,,ordinary,Bima,Sari,no
    Putih,,pale,Bima,Sari,
    Dewi,female,,,,no
    Muda,,pale,Bima,Dewi,
    Raden,male,ordinary,,,
    """

  with_tool(() => {
    expect run_command("- --color sex-linked", input: input) == CommandResult {
      stdout: """
        The color is sex-linked. Its gene's frequency in outside birds is taken to be 1/20.

        Bird   Sex     Looks     Has the gene  Exactly
        Bima   male    colored           100%  1
        Sari   female  ?                   0%  0
        Jaka   male    ordinary          100%  1
        Putih  female  colored           100%  1
        Dewi   female  ?                9.52%  2/21
        Muda   ?       colored           100%  1
        Raden  male    ordinary         9.52%  2/21

        The best pairings within --max-related 0, for a clutch of 4:

        Rank  Male   Female  Related    Reveals  Settles
           1  Raden  Putih        0%  0.40 bits    8.93%

        {legend}

        """,
    }
  })
}
