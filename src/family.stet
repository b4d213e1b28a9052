// Groups birds into families, and checks that each family's tree could exist.
import graph
import ./genetics { Sex }
import ./records { Bird }

// Parents come before their chicks, and every parent's sex is filled in.
pub data Family { birds: List<Bird> } where every i in 0..birds.size { follows_parents(birds, i) }

// The same rule, for claims.
pub spec fn is_in_order(birds: [Bird]) -> Bool {
  every chick in 0..birds.size { has_earlier_parents(birds, chick) }
}

pub spec fn has_earlier_parents(birds: [Bird], chick: Int) -> Bool {
  0 <= chick < birds.size
    and (birds[chick].father is none
      or (birds[chick].father is some(at) and at < chick and birds[at].sex == :male))
    and (birds[chick].mother is none
      or (birds[chick].mother is some(at) and at < chick and birds[at].sex == :female))
}

fn follows_parents(birds: [Bird], chick: Size) -> Bool {
  bird = birds.get(chick) else return false
  is_earlier(bird.father, :male, birds[..chick])
    and is_earlier(bird.mother, :female, birds[..chick])
}

fn is_earlier(parent: Size?, sex: Sex, earlier: [Bird]) -> Bool {
  at = parent else return true
  at < earlier.size and earlier[at].sex == sex
}

pub type ImpossibleTree =
  | wrong_sex(parent: Bird, chick: Bird)
  | father_and_mother(Bird)
  | own_ancestor(List<Bird>)  // Each is a chick of the next, and the last is a chick of the first.

// Returns the groups of birds that are linked through parents and chicks, in the records' order.
pub fn split(birds: [Bird]) -> List<List<Bird>> {
  parent_graph(birds).connected_components().to_lists().map(members => select(birds, members))
}

pub fn Family.of(birds: [Bird]) -> Family {
  order = parent_graph(birds).reverse_toposort() catch cycle {
    fail ImpossibleTree.own_ancestor(cycle.nodes.map(node => birds[node]))
  }

  Family { birds: select(with_parents_sexed(birds), order.map(node => Int(node))) }
}

fn parent_graph(birds: [Bird]) -> graph.Graph {
  graph.Graph.of(birds, (edges, bird) => {
    for parent in bird.parents() { edges.add(parent) }
  })
}

// Returns these birds in this order, with their parents renumbered to match.
fn select(birds: [Bird], chosen: [Int]) -> List<Bird> {
  var positions = Map<Int, Size>()
  for position, original in chosen { positions[original] = position }
  chosen.map(original => Bird {
    ..birds[original],
    father: renumber(birds[original].father, positions),
    mother: renumber(birds[original].mother, positions),
  })
}

fn renumber(parent: Size?, positions: Map<Int, Size>) -> Size? {
  positions.get(try parent) else panic("a bird's parents are chosen with it")
}

fn with_parents_sexed(birds: [Bird]) -> List<Bird> {
  var sexed = copy birds
  for chick in birds {
    for (recorded_parent, sex) in [(chick.father, Sex.male), (chick.mother, Sex.female)] {
      parent = recorded_parent else continue
      if birds[parent].sex is some(recorded) and recorded != sex {
        fail ImpossibleTree.wrong_sex(birds[parent], chick)
      }

      if sexed[parent].sex is some(implied) and implied != sex {
        fail ImpossibleTree.father_and_mother(birds[parent])
      }

      sexed[parent].sex = sex
    }
  }

  sexed
}
