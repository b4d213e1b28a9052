// Groups birds into families, and checks that each family's tree could exist.
import graph
import ./genetics { Sex }
import ./records { Bird }

// Parents come before their chicks, and every parent's sex is filled in.
pub data Family { birds: List<Bird> } where every i in 0..birds.size { follows_parents(birds, i) }

// The same rule, for claims.
pub spec fn is_in_order(birds: [Bird]) -> Bool {
  every chick in 0..birds.size { has_earlier_parents(birds, chick) }
}

pub spec fn has_earlier_parents(birds: [Bird], chick: Int) -> Bool {
  0 <= chick < birds.size
    and (birds[chick].father is none
      or (birds[chick].father is some(at) and at < chick and birds[at].sex == :male))
    and (birds[chick].mother is none
      or (birds[chick].mother is some(at) and at < chick and birds[at].sex == :female))
}

fn follows_parents(birds: [Bird], chick: Size) -> Bool {
  bird = birds.get(chick) else return false
  is_earlier(bird.father, :male, birds[..chick])
    and is_earlier(bird.mother, :female, birds[..chick])
}

fn is_earlier(parent: Size?, sex: Sex, earlier: [Bird]) -> Bool {
  at = parent else return true
  at < earlier.size and earlier[at].sex == sex
}

pub type ImpossibleTree =
  | wrong_sex(parent: Bird, chick: Bird)
  | father_and_mother(Bird)
  | own_ancestor(List<Bird>)  // Each is a chick of the next, and the last is a chick of the first.

// Returns the rows of each group of birds that are linked through parents and chicks, in the
// records' order.
pub fn split(birds: [Bird]) -> List<List<Size>> {
  // Each bird is in one group, once.
  claim every row in 0..birds.size { result.count(rows => rows.has(row)) == 1 }
  claim every rows in result {
    rows.all_distinct(row => row) and every row in rows { row < birds.size }
  }

  // A bird's parents are in its group, and a group has no birds that aren't linked.
  claim every rows in result { has_all_parents(birds, rows) and are_linked(birds, rows) }

  labels = family_labels(birds)
  List.filled_by(birds.size, row => Size(row)).group_by(row => labels[row]).values()
}

spec fn has_all_parents(birds: [Bird], rows: [Size]) -> Bool {
  every chick in rows {
    every parent in 0..birds.size {
      if is_parent(birds, parent, chick) { rows.has(parent) }
    }
  }
}

pub spec fn is_parent(birds: [Bird], parent: Size, chick: Int) -> Bool {
  birds.get(chick) is some(bird) and (bird.father == parent or bird.mother == parent)
}

// However the flock is divided in two with each chick on its parents' side, these stay together.
pub spec fn are_linked(birds: [Bird], rows: [Size]) -> Bool {
  every side: [Size] {
    if keeps_chicks_with_parents(birds, side) {
      every a in rows {
        every b in rows { side.has(a) == side.has(b) }
      }
    }
  }
}

spec fn keeps_chicks_with_parents(birds: [Bird], side: [Size]) -> Bool {
  every chick in 0..birds.size {
    every parent: Size {
      if is_parent(birds, parent, chick) { side.has(parent) == side.has(chick) }
    }
  }
}

// For each bird, the first bird of its family.
fn family_labels(birds: [Bird]) -> List<Size> {
  claim result.size == birds.size
  claim every chick in 0..birds.size {
    every parent in 0..birds.size {
      if is_parent(birds, parent, chick) { result[parent] == result[chick] }
    }
  }

  claim every side: [Size] {
    if keeps_chicks_with_parents(birds, side) {
      every row in 0..birds.size { side.has(result[row]) == side.has(row) }
    }
  }

  var families = graph.UnionFind.new()
  for chick, bird in birds {
    invariant every earlier in 0..chick {
      every parent in 0..birds.size {
        if is_parent(birds, parent, earlier) {
          families.smallest_in_set(parent) == families.smallest_in_set(earlier)
        }
      }
    }

    invariant every side: [Size] {
      if keeps_chicks_with_parents(birds, side) {
        every row: Size { side.has(families.smallest_in_set(row)) == side.has(row) }
      }
    }

    if bird.father is some(father) { _ = families.union(chick, father) }
    if bird.mother is some(mother) { _ = families.union(chick, mother) }
  }

  families.labels(birds.size)
}

pub fn Family.of(birds: [Bird]) -> Family {
  order = parent_graph(birds).reverse_toposort() catch cycle {
    fail ImpossibleTree.own_ancestor(cycle.nodes.map(node => birds[node]))
  }

  Family { birds: select(with_parents_sexed(birds), order.map(node => Size(node))) }
}

fn parent_graph(birds: [Bird]) -> graph.Graph {
  graph.Graph.of(birds, (edges, bird) => {
    for parent in bird.parents() { edges.add(parent) }
  })
}

// Returns these birds in this order, with their parents renumbered to match.
pub fn select(birds: [Bird], chosen: [Size]) -> List<Bird> {
  var positions = Map<Size, Size>()
  for position, original in chosen { positions[original] = position }
  chosen.map(original => Bird {
    ..birds[original],
    father: renumber(birds[original].father, positions),
    mother: renumber(birds[original].mother, positions),
  })
}

fn renumber(parent: Size?, positions: Map<Size, Size>) -> Size? {
  positions.get(try parent) else panic("a bird's parents are chosen with it")
}

fn with_parents_sexed(birds: [Bird]) -> List<Bird> {
  var sexed = copy birds
  for chick in birds {
    for (recorded_parent, sex) in [(chick.father, Sex.male), (chick.mother, Sex.female)] {
      parent = recorded_parent else continue
      if birds[parent].sex is some(recorded) and recorded != sex {
        fail ImpossibleTree.wrong_sex(birds[parent], chick)
      }

      if sexed[parent].sex is some(implied) and implied != sex {
        fail ImpossibleTree.father_and_mother(birds[parent])
      }

      sexed[parent].sex = sex
    }
  }

  sexed
}
