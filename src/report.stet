// Words the results for the keeper.
import printf
import unicode
import ./chance { Chance }
import ./conflicts { Conflict }
import ./family { ImpossibleTree }
import ./genetics { Gene }
import ./records { Bird }
import ./survey { Solved, Unsolved }

// A longer fraction would make the table too wide for a terminal.
const max_fraction_width = 31

pub fn assumptions(gene: Gene) -> Text {
  kind = match gene.inheritance {
    :recessive => "recessive"
    :sex_linked => "sex-linked"
  }

  "The color is {kind}. Its gene's frequency in outside birds is taken to be {gene.frequency}.\n"
}

// A row for each bird, in the order of the records.
pub fn chances(families: [Solved], shows_long_fractions: Bool) -> Text {
  var rows = List<(Size, List<Text>)>()
  for solved in families {
    for position, bird in solved.family.birds {
      carrying = solved.odds.carrying(position)
      exactly = fraction(carrying, shows_long_fractions)
      rows.push(
        (
          bird.line,
          [bird.name, sex(bird) else "?", looks(bird) else "?", carrying.percent(), exactly],
        )
      )
    }
  }

  rows.sort_by(row => row.0)
  header: List<Text> = ["Bird", "Sex", "Looks", "Has the gene", "Exactly"]
  unicode.format_table([header] + rows.map(row => row.1), [:left, :left, :left, :right])
}

fn fraction(carrying: Chance, shows_long_fractions: Bool) -> Text {
  text = carrying.fraction()
  if shows_long_fractions or text.size <= max_fraction_width { text } else { "(see --exact)" }
}

pub fn problem(unsolved: Unsolved) -> Text {
  members = unsolved.birds.sorted_by(bird => bird.line).map(bird => name(bird)).join(", ")
  impossible = "Impossible records, so no odds for the family of {members}.\n"
  match unsolved.reason {
    :impossible_tree(fault) => "{impossible}  {tree_fault(fault)}.\n"
    :impossible_looks(found) =>
      impossible + found.map(birds => conflict(unsolved.birds, birds)).join("")
    :too_tangled => "Too interbred to sum exactly, so no odds for the family of {members}.\n"
      + "  Raise --max-cases, if there's time and memory for it.\n"
  }
}

fn tree_fault(fault: ImpossibleTree) -> Text {
  match fault {
    :wrong_sex(parent, chick) => {
      role = if parent.sex == :female {
        "female, but is the father"
      } else {
        "male, but is the mother"
      }

      "{cite(parent)} is {role} of {cite(chick)}"
    }
    :father_and_mother(parent) => "{cite(parent)} is recorded as both a father and a mother"
    :own_ancestor(ring) => {
      ancestors = (ring[1..] + [ring[0]]).map(bird => cite(bird)).join(", a chick of ")
      "{name(ring[0])} is its own ancestor, as a chick of {ancestors}"
    }
  }
}

fn conflict(birds: [Bird], positions: Conflict) -> Text {
  var text = "  These can't all be true:\n"
  for position in positions {
    bird = birds[position]
    text.add(
      "    {cite(bird)} is {[looks(bird), sex(bird)].filter_map(word => word).join(" and ")}"
    )
    parents = bird.parents().map(parent => name(birds[parent]))
    if not parents.is_empty() { text.add(", a chick of {parents.join(" and ")}") }
    text.add("\n")
  }

  text
}

fn name(bird: Bird) -> Text { printf.replace_control_chars(bird.name) }
fn cite(bird: Bird) -> Text { "{name(bird)} (line {bird.line})" }
fn sex(bird: Bird) -> Text? { (try bird.sex).name }
fn looks(bird: Bird) -> Text? { (try bird.looks).name }
