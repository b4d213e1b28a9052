// Families that get no odds, since their records are impossible or too interbred to sum.
import server/scenarios { CommandResult, run_command }
import ../main { legend, pale_chick, run_on, with_tool }

table BadTree    | rows: Str       | message: Str {
  hen_as_father  | "A,f,,, B,,,A," | "A (line 2) is female, but is the father of B (line 3)"
  cock_as_mother | "A,m,,, B,,,,A" | "A (line 2) is male, but is the mother of B (line 3)"
  both           | "A,,,, B,,,A,A" | "A (line 2) is the father of B (line 3) and the mother of B (line 3)"
  ring           | "A,,,B, B,,,A," | "A is its own ancestor, as a chick of B (line 3), a chick of A (line 2)"
}

test "an impossible family is reported and gets no odds, and the others still do" with scenarios {
  with_tool(() => {
    expect run_on("{pale_chick} Son,m,pale,Bima,Sari Jaka,m,,,", "--color sex-linked")
      == CommandResult {
        exit_code: 1,
        stdout: """
          The color is sex-linked. Its gene's frequency in outside birds is taken to be 1/20.

          Impossible records, so no odds for the family of Putih, Bima, Sari, Ayu, Son.
            These can't all be true:
              Sari (line 4) is ordinary and female
              Son (line 6) is colored and male, a chick of Bima and Sari

          Bird  Sex   Looks  Has the gene  Exactly
          Jaka  male  ?             9.75%  39/400

          No pairing to suggest: no male and female that can breed are within --max-related 0.

          """,
      }
  })
}

test "a conflict names the chick's own parents, and not their ancestors" with scenarios {
  rows = "A,,pale,, B,,pale,, C,,pale,, D,,pale,, P,,pale,A,B Q,,pale,C,D X,,ordinary,P,Q"
  with_tool(() => {
    expect run_on(rows, "--color recessive").stdout.lines()[3..] == [
      "  These can't all be true:",
      "    P (line 6) is colored and male, a chick of A and B",
      "    Q (line 7) is colored and female, a chick of C and D",
      "    X (line 8) is ordinary, a chick of P and Q",
    ]
  })
}

test "a conflict names a bird that nobody saw, if it depends on that bird's parents"
    with scenarios {
  rows = "A,,pale,, B,,ordinary,, C,,,A,B D,,pale,, E,,ordinary,D,C"
  with_tool(() => {
    expect run_on(rows, "--color sex-linked").stdout.lines()[3..] == [
      "  These can't all be true:",
      "    A (line 2) is colored and male",
      "    C (line 4) is female, a chick of A and B",
      "    D (line 5) is colored and male",
      "    E (line 6) is ordinary, a chick of D and C",
    ]
  })
}

// Kecil's father and mother are in each other's columns, and nothing else makes Putih a male.
test "a conflict names the chick whose row gives a parent its sex" with scenarios {
  (looks, described) = each(("ordinary", "ordinary, a chick"), ("", "a chick"))
  rows = "Bima,male,ordinary,, Sari,female,ordinary,, Putih,,pale,Bima,Sari Raden,,ordinary,,"
    + " Kecil,,{looks},Putih,Raden"

  with_tool(() => {
    expect run_on(rows, "--color sex-linked") == CommandResult {
      exit_code: 1,
      stdout: """
        The color is sex-linked. Its gene's frequency in outside birds is taken to be 1/20.

        Impossible records, so no odds for the family of Bima, Sari, Putih, Raden, Kecil.
          These can't all be true:
            Sari (line 3) is ordinary and female
            Putih (line 4) is colored and male, a chick of Bima and Sari
            Kecil (line 6) is {described} of Putih and Raden

        """,
    }
  })
}

test "a conflict never shows a sex that only the colors tell" with scenarios {
  with_tool(() => {
    expect run_on("A,,pale,, B,,pale,, C,,ordinary,A,B", "--color sex-linked").stdout.lines()[3..]
      == [
        "  These can't all be true:",
        "    A (line 2) is colored and male",
        "    B (line 3) is colored and female",
        "    C (line 4) is ordinary, a chick of A and B",
      ]
  })
}

test "a tree that can't exist is reported" with scenarios {
  tree = each(BadTree.all)
  with_tool(() => {
    found = run_on(tree.rows, "--color recessive")
    expect found.exit_code == 1
    expect found.stdout.lines()[2..]
      == ["Impossible records, so no odds for the family of A, B.", "  {tree.message}."]
  })
}

test "a bird that's its own ancestor leaves the other families their odds and pairings"
    with scenarios {
  input = """
    name,sex,looks,father,mother,breed
    Bima,male,ordinary,Jaka,,
    Jaka,male,ordinary,Bima,,
    Raden,male,ordinary,,,
    Putih,female,pale,,,
    """

  options = "- --color recessive"
  with_tool(() => {
    expect run_command(options, input: input) == CommandResult {
      exit_code: 1,
      stdout: """
        The color is recessive. Its gene's frequency in outside birds is taken to be 1/20.

        Impossible records, so no odds for the family of Bima, Jaka.
          Bima is its own ancestor, as a chick of Jaka (line 3), a chick of Bima (line 2).

        Bird   Sex     Looks     Has the gene  Exactly
        Raden  male    ordinary         9.52%  2/21
        Putih  female  colored           100%  1

        The best pairings within --max-related 0, for a clutch of 4:

        Rank  Male   Female  Related    Reveals  Settles
           1  Raden  Putih        0%  0.40 bits    8.93%

        {legend}

        """,
    }
  })
}

test "a family that needs too many cases isn't called impossible" with scenarios {
  with_tool(() => {
    found = run_on("A,,,, B,,,, C,,,A,B", "--color recessive --max-cases 2")
    expect found.exit_code == 4
    expect found.stdout.contains(
      "Too interbred to sum exactly, so no odds for the family of A, B, C."
    )
  })
}

test "a family that's too interbred leaves the other families their odds and pairings"
    with scenarios {
  input = """
    name,sex,looks,father,mother,breed
    Bima,male,ordinary,,,
    Sari,female,ordinary,,,
    Jaka,male,ordinary,Bima,Sari,
    Raden,male,ordinary,,,
    Putih,female,pale,,,
    """

  options = "- --color recessive --max-cases 2"
  with_tool(() => {
    expect run_command(options, input: input) == CommandResult {
      exit_code: 4,
      stdout: """
        The color is recessive. Its gene's frequency in outside birds is taken to be 1/20.

        Too interbred to sum exactly, so no odds for the family of Bima, Sari, Jaka.
          Raise --max-cases, if there's time and memory for it.

        Bird   Sex     Looks     Has the gene  Exactly
        Raden  male    ordinary         9.52%  2/21
        Putih  female  colored           100%  1

        The best pairings within --max-related 0, for a clutch of 4:

        Rank  Male   Female  Related    Reveals  Settles
           1  Raden  Putih        0%  0.40 bits    8.93%

        {legend}

        """,
    }
  })
}

test "an impossible family sets the exit code, even beside one that needs too many cases"
    with scenarios {
  tangled = "A,,,, B,,,, C,,,A,B"
  impossible = "X,,pale,, Y,,pale,, Z,,ordinary,X,Y"
  rows = each("{tangled} {impossible}", "{impossible} {tangled}")
  with_tool(() => {
    found = run_on(rows, "--color recessive --max-cases 2")
    expect found.exit_code == 1 and not found.stdout.contains("Has the gene")
    expect found.stdout.contains(
      "Too interbred to sum exactly, so no odds for the family of A, B, C."
    )
    expect found.stdout.contains("Impossible records, so no odds for the family of X, Y, Z.")
  })
}
