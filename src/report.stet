// Words the results for the keeper.
import printf
import unicode
import ./breeding { Bar, Dispute }
import ./cages { Cage, NotPermitted }
import ./chance { Chance }
import ./conflicts { Conflict }
import ./family { ImpossibleTree }
import ./genetics { Gene }
import ./kinship { Relatedness }
import ./pairings { Pairing, Ranking }
import ./records { Bird }
import ./share { Share }
import ./survey { Solved, Unsolved }

// A longer fraction would make the table too wide for a terminal.
const max_fraction_width = 31

pub fn assumptions(gene: Gene, flock: [Bird]) -> Text {
  kind = match gene.inheritance {
    :recessive => "recessive"
    :sex_linked => "sex-linked"
  }

  color =
    "The color is {kind}. Its gene's frequency in outside birds is taken to be {gene.frequency}.\n"
  doubted = flock.filter(bird => bird.is_doubted).map(bird => name(bird))
  if doubted.is_empty() { return color }
  "{color}The odds ignore the looks and parents of {doubted.join(", ")}.\n"
}

// A row for each bird, in the order of the records.
pub fn chances(families: [Solved], shows_long_fractions: Bool) -> Text {
  var rows = List<(Size, List<Text>)>()
  for solved in families {
    for position, bird in solved.family.birds {
      carrying = solved.odds.carrying(position)
      exactly = fraction(carrying, shows_long_fractions)
      cells: List<Text> = [
        bird.name,
        sex(bird) else "?",
        looks(bird) else "?",
        carrying.percent(),
        exactly,
      ]
      rows.push((bird.line, cells))
    }
  }

  rows.sort_by(row => row.0)
  header: List<Text> = ["Bird", "Sex", "Looks", "Has the gene", "Exactly"]
  unicode.format_table([header] + rows.map(row => row.1), [:left, :left, :left, :right])
}

pub fn dispute(found: Dispute) -> Text {
  role = if found.sex is :female { "father" } else { "mother" }
  "{name(found.parent)} isn't paired: it's {found.sex.name} by the colors,"
    + " but the {role} of {name(found.chick)}, which is doubted"
}

fn fraction(carrying: Chance, shows_long_fractions: Bool) -> Text {
  text = carrying.fraction()
  if shows_long_fractions or text.size <= max_fraction_width { text } else { "(see --exact)" }
}

pub fn ranking(found: Ranking, families: [Solved], chicks: Int, max_related: Share) -> Text {
  limit = "--max-related {max_related}"
  if not found.has_permitted_pair {
    return "No pairing to suggest: no male and female that can breed are within {limit}.\n"
  }

  if found.best.is_empty() { return "No pairing within {limit} would reveal anything.\n" }

  var rows: List<List<Text>> = [["Rank", "Male", "Female", "Related", "Reveals", "Settles"]]
  for place, pairing in found.best { rows.push(pairing_row(place, pairing, families)) }

  "The best pairings within {limit}, for a clutch of {chicks}:\n\n"
    + unicode.format_table(rows, [:right, :left, :left, :right, :right, :right])
    + legend
}

const legend =
  "\nReveals: what the clutch would tell you on average. 1 bit answers a fifty-fifty question.\n"
    + "Settles: the chance that it proves whether a doubtful parent has the gene.\n"

pub fn plan(
  filled: [Cage],
  families: [Solved],
  cage_count: Int,
  chicks: Int,
  max_related: Share,
) -> Text {
  limit = "--max-related {max_related}"
  if filled.is_empty() {
    return "No plan: no pairing that you allow within {limit} would reveal anything.\n"
  }

  var rows: List<List<Text>> = [["Cage", "Male", "Female", "Related", "Reveals", "Settles", "Kept"]]
  for place, cage in filled {
    kept = if cage.is_kept { "yes" } else { "no" }
    rows.push(pairing_row(place, cage.pairing, families) + [kept])
  }

  bits = filled.sum(cage => cage.pairing.reveals())
  revealed = zero_or_two_places(bits, is_nothing: filled.all(cage => cage.pairing.forecast is none))
  settles = filled.sum(cage => cage.pairing.settles())
  settled = zero_or_two_places(settles, is_nothing: settles == 0.0)
  "The best plan for --cages {cage_count} within {limit}, for a clutch of {chicks}:\n\n"
    + unicode.format_table(rows, [:right, :left, :left, :right, :right, :right])
    + "\nCages used: {filled.size} of {cage_count}\n"
    + "Reveals, added up: {revealed} bits\n"
    + "Cages that settle a question, on average: {settled}\n"
    + legend
}

pub fn no_plan(kept: Bird) -> Text { "No plan, since the family of {name(kept)} gets no odds.\n" }

pub fn refusal(kept: NotPermitted, flock: [Bird], max_related: Share) -> Text {
  reason = match kept.reason {
    :barred(bird) => bar(bird.bar, flock[bird.row])
    :too_related(relatedness) =>
      "they're too related, at {relatedness_percent(relatedness)}, for --max-related {max_related}"
  }

  "can't --keep {name(flock[kept.pair.first])} and {name(flock[kept.pair.second])}: {reason}"
}

fn bar(reason: Bar, bird: Bird) -> Text {
  match reason {
    :doubted => "{name(bird)} is doubted"
    :not_surely_that_sex => "they're not surely a cock and a hen"
    :marked_no => "{name(bird)} is marked no under breed"
    :unseen => "{name(bird)}'s looks are blank, and it isn't marked yes under breed"
  }
}

fn pairing_row(place: Size, pairing: Pairing, families: [Solved]) -> List<Text> {
  [
    "{place + 1}",
    pairing.male.record(families).name,
    pairing.female.record(families).name,
    relatedness_percent(pairing.relatedness),
    "{zero_or_two_places(pairing.reveals(), is_nothing: pairing.forecast is none)} bits",
    settling_percent(pairing.settles()),
  ]
}

fn zero_or_two_places(amount: F64, is_nothing: Bool) -> Text {
  if is_nothing { "0" } else { two_places(amount) }
}

fn relatedness_percent(relatedness: Relatedness) -> Text {
  if relatedness == 0 { return "0%" }
  "{two_places(100.0 * F64(relatedness) / F64(kinship.whole))}%"
}

fn settling_percent(settles: F64) -> Text {
  if settles == 0.0 {
    "0%"
  } else if settles > 0.9999 {
    ">99.99%"
  } else {
    "{two_places(100.0 * settles)}%"
  }
}

// For an amount that's known to be above 0. One that's halfway but for noise is rounded up.
fn two_places(amount: F64) -> Text {
  nudged = amount + 1e-11
  if nudged < 0.005 { "<0.01" } else { nudged.to_fixed(2) }
}

pub fn problem(unsolved: Unsolved) -> Text {
  members = unsolved.birds.sorted_by(bird => bird.line).map(bird => name(bird)).join(", ")
  impossible = "Impossible records, so no odds for the family of {members}.\n"
  match unsolved.reason {
    :impossible_tree(fault) => "{impossible}  {tree_fault(fault)}.\n"
    :impossible_looks(found) =>
      impossible + found.map(birds => conflict(unsolved.birds, birds)).join("")
    :too_tangled => "Too interbred to sum exactly, so no odds for the family of {members}.\n"
      + "  Raise --max-cases, if there's time and memory for it.\n"
  }
}

fn tree_fault(fault: ImpossibleTree) -> Text {
  match fault {
    :wrong_sex(parent, chick) => {
      role = if parent.sex == :female {
        "female, but is the father"
      } else {
        "male, but is the mother"
      }

      "{cite(parent)} is {role} of {cite(chick)}"
    }
    :father_and_mother(parent, fathered, mothered) =>
      "{cite(parent)} is the father of {cite(fathered)} and the mother of {cite(mothered)}"
    :own_ancestor(ring) => {
      ancestors = (ring[1..] + [ring[0]]).map(bird => cite(bird)).join(", a chick of ")
      "{name(ring[0])} is its own ancestor, as a chick of {ancestors}"
    }
  }
}

fn conflict(birds: [Bird], positions: Conflict) -> Text {
  var text = "  These can't all be true:\n"
  for position in positions {
    bird = birds[position]
    traits = [looks(bird), sex(bird)].filter_map(word => word)
    parents = bird.parents().map(parent => name(birds[parent]))
    var facts = List<Text>()
    if not traits.is_empty() { facts.push(traits.join(" and ")) }
    if not parents.is_empty() { facts.push("a chick of {parents.join(" and ")}") }
    text.add("    {cite(bird)} is {facts.join(", ")}\n")
  }

  text
}

fn name(bird: Bird) -> Text { printf.replace_control_chars(bird.name) }
fn cite(bird: Bird) -> Text { "{name(bird)} (line {bird.line})" }
fn sex(bird: Bird) -> Text? { (try bird.sex).name }
fn looks(bird: Bird) -> Text? { (try bird.looks).name }
