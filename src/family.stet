// Groups birds into families, and checks that each family's tree could exist.
import graph
import ./copies
import ./genetics { Inheritance, Sex }
import ./records { Bird }
import ./stories { Story }

// Parents come before their chicks, and every parent's sex is filled in. `rows` says where each
// bird is in the records.
pub data Family { birds: List<Bird>, rows: List<Size> = [] }
  where every i in 0..birds.size { follows_parents(birds, i) }

// The same rule, for claims.
pub spec fn is_in_order(birds: [Bird]) -> Bool {
  every chick in 0..birds.size { has_earlier_parents(birds, chick) }
}

// Parents come before their chicks, whatever their sexes.
pub spec fn has_parents_first(birds: [Bird]) -> Bool {
  every chick, bird in birds {
    (bird.father is none or (bird.father is some(at) and at < chick))
      and (bird.mother is none or (bird.mother is some(at) and at < chick))
  }
}

pub spec fn has_earlier_parents(birds: [Bird], chick: Int) -> Bool {
  0 <= chick < birds.size
    and (birds[chick].father is none
      or (birds[chick].father is some(at) and at < chick and birds[at].sex == :male))
    and (birds[chick].mother is none
      or (birds[chick].mother is some(at) and at < chick and birds[at].sex == :female))
}

fn follows_parents(birds: [Bird], chick: Size) -> Bool {
  bird = birds.get(chick) else return false
  is_earlier(bird.father, :male, birds[..chick])
    and is_earlier(bird.mother, :female, birds[..chick])
}

fn is_earlier(parent: Size?, sex: Sex, earlier: [Bird]) -> Bool {
  at = parent else return true
  at < earlier.size and earlier[at].sex == sex
}

pub type ImpossibleTree =
  | wrong_sex(parent: Bird, chick: Bird)
  | father_and_mother(parent: Bird, fathered: Bird, mothered: Bird)  // The first chick of each.
  | own_ancestor(List<Bird>)  // Each is a chick of the next, and the last is a chick of the first.

// Returns the rows of each group of birds that are linked through parents and chicks, in the
// records' order.
pub fn split(birds: [Bird]) -> List<List<Size>> {
  // Each bird is in one group, once.
  claim every row in 0..birds.size { result.count(rows => rows.has(row)) == 1 }
  claim every rows in result {
    rows.all_distinct(row => row) and every row in rows { row < birds.size }
  }

  // A bird's parents and chicks are in its group, and a group has no birds that aren't linked.
  claim every rows in result { has_all_parents(birds, rows) and are_linked(birds, rows) }
  claim every rows in result { has_all_chicks(birds, rows) }

  labels = family_labels(birds)
  List.filled_by(birds.size, row => Size(row)).group_by(row => labels[row]).values()
}

spec fn has_all_parents(birds: [Bird], rows: [Size]) -> Bool {
  every chick in rows {
    every parent in 0..birds.size {
      if is_parent(birds, parent, chick) { rows.has(parent) }
    }
  }
}

pub spec fn has_all_chicks(birds: [Bird], rows: [Size]) -> Bool {
  every chick in 0..birds.size {
    every parent in rows {
      if is_parent(birds, parent, chick) { rows.has(chick) }
    }
  }
}

pub spec fn is_parent(birds: [Bird], parent: Size, chick: Int) -> Bool {
  birds.get(chick) is some(bird) and (bird.father == parent or bird.mother == parent)
}

// However the flock is divided in two with each chick on its parents' side, these stay together.
pub spec fn are_linked(birds: [Bird], rows: [Size]) -> Bool {
  every side: [Size] {
    if keeps_chicks_with_parents(birds, side) {
      every a in rows {
        every b in rows { side.has(a) == side.has(b) }
      }
    }
  }
}

pub spec fn keeps_chicks_with_parents(birds: [Bird], side: [Size]) -> Bool {
  every chick in 0..birds.size {
    every parent: Size {
      if is_parent(birds, parent, chick) { side.has(parent) == side.has(chick) }
    }
  }
}

// For each bird, the first bird of its family.
fn family_labels(birds: [Bird]) -> List<Size> {
  claim result.size == birds.size
  claim every chick in 0..birds.size {
    every parent in 0..birds.size {
      if is_parent(birds, parent, chick) { result[parent] == result[chick] }
    }
  }

  claim every side: [Size] {
    if keeps_chicks_with_parents(birds, side) {
      every row in 0..birds.size { side.has(result[row]) == side.has(row) }
    }
  }

  var families = graph.UnionFind.new()
  for chick, bird in birds {
    invariant every earlier in 0..chick {
      every parent in 0..birds.size {
        if is_parent(birds, parent, earlier) {
          families.smallest_in_set(parent) == families.smallest_in_set(earlier)
        }
      }
    }

    invariant every side: [Size] {
      if keeps_chicks_with_parents(birds, side) {
        every row: Size { side.has(families.smallest_in_set(row)) == side.has(row) }
      }
    }

    if bird.father is some(father) { _ = families.union(chick, father) }
    if bird.mother is some(mother) { _ = families.union(chick, mother) }
  }

  families.labels(birds.size)
}

// `rows` has to be one of the groups from `split`.
pub fn Family.of(flock: [Bird], rows: [Size]) -> Family {
  proved require rows.all_distinct(row => row)

  // It has just these birds, each with the record and the parents that the keeper wrote down.
  claim if succeeds {
    copies.are_true_copies(result.birds, result.rows, flock)
      and copies.are_sexed_by_role(result.birds, result.rows, flock)
      and every row: Size { result.rows.has(row) == rows.has(row) }
  }

  // A tree that could exist is never refused.
  claim every inheritance: Inheritance {
    if fails { not stories.could_be_true(inheritance, flock, rows) }
  }

  birds = select(flock, rows)
  prove every inheritance: Inheritance {
    stories.is_possible(inheritance, birds) == stories.could_be_true(inheritance, flock, rows)
  } by {
    copies.are_as_possible(inheritance, birds, rows, flock)
  }

  order = parents_first(birds)
  sexed = with_parents_sexed(birds)
  ordered = select(sexed, order)
  ordered_rows = order.map(at => rows[at])
  prove every at in 0..order.size { copies.is_true_copy(ordered, ordered_rows, flock, at) } by {
    prove every chick in 0..rows.size {
      is_renumbered(birds, rows, flock, chick) and ordered_rows.has(rows[chick])
    }
  }

  Family { birds: ordered, rows: ordered_rows }
}

// Returns every bird's position, with each chick's after its parents'.
fn parents_first(birds: [Bird]) -> List<Size> {
  claim if succeeds {
    result.all_distinct(at => at) and every at: Size { result.has(at) == (at < birds.size) }
  }

  claim every inheritance: Inheritance {
    if fails { not stories.is_possible(inheritance, birds) }
  }

  nodes = parent_graph(birds).reverse_toposort() catch cycle {
    // The library doesn't claim that this is a cycle.
    ring = cycle.nodes.map(node => Size(node))
    if not is_ring(birds, ring) { panic("each of these is a chick of the next") }
    prove every inheritance: Inheritance {
      every story: Story { not story.accounts_for_all(inheritance, birds) }
    } by {
      no_bird_is_its_own_ancestor(story, inheritance, birds, ring)
    }

    fail ImpossibleTree.own_ancestor(ring.map(at => birds[at]))
  }

  order = nodes.map(node => Size(node))
  proof pigeonhole(range_list(0, birds.size), at => at, order.map(at => Int(at)))
  order
}

// Whether each of these birds is a chick of the next, and the last is a chick of the first.
fn is_ring(birds: [Bird], ring: [Size]) -> Bool {
  not ring.is_empty() and every i in 0..ring.size {
    next = if i + 1 < ring.size { ring[i + 1] } else { ring[0] }
    birds.get(ring[i]) is some(chick) and (chick.father == next or chick.mother == next)
  }
}

proof fn no_bird_is_its_own_ancestor(
  story: Story,
  inheritance: Inheritance,
  birds: [Bird],
  ring: [Size],
) {
  require ring.size > 0, is_parent(birds, ring[0], ring[ring.size - 1])
  require every i in 1..ring.size { is_parent(birds, ring[i], ring[i - 1]) }
  claim not story.accounts_for_all(inheritance, birds)

  if story.accounts_for_all(inheritance, birds) {
    prove every i in 1..ring.size {
      story.lives[ring[i]].hatched < story.lives[ring[i - 1]].hatched
    }
  }
}

fn parent_graph(birds: [Bird]) -> graph.Graph {
  graph.Graph.of(birds, (edges, bird) => {
    for parent in bird.parents() { edges.add(parent) }
  })
}

// Returns these birds in this order, with their parents renumbered to match.
pub fn select(birds: [Bird], chosen: [Size]) -> List<Bird> {
  claim result.size == chosen.size
  claim every at in 0..chosen.size { is_renumbered(result, chosen, birds, at) }

  var positions = Map<Size, Size>()
  for position, original in chosen { positions[original] = position }
  chosen.map(original => Bird {
    ..birds[original],
    father: renumber(birds[original].father, positions),
    mother: renumber(birds[original].mother, positions),
  })
}

pub spec fn is_renumbered(selected: [Bird], chosen: [Size], birds: [Bird], at: Int) -> Bool {
  (some(copied), some(row)) = (selected.get(at), chosen.get(at)) else return false
  bird = birds.get(row) else return false
  copied == Bird { ..bird, father: copied.father, mother: copied.mother }
    and copies.is_same_parent(copied.father, bird.father, chosen)
    and copies.is_same_parent(copied.mother, bird.mother, chosen)
}

fn renumber(parent: Size?, positions: Map<Size, Size>) -> Size? {
  positions.get(try parent) else panic("a bird's parents are chosen with it")
}

// The bird is as it was, unless its sex was blank and a chick's record implies it.
spec fn is_sexed(sexed: [Bird], birds: [Bird], at: Size) -> Bool {
  (some(now), some(was)) = (sexed.get(at), birds.get(at)) else return false
  now == Bird { ..was, sex: now.sex }
    and (now.sex == was.sex
      or (was.sex is none and any chick in birds { copies.has_parent(chick, now.sex, at) }))
}

pub fn with_parents_sexed(birds: [Bird]) -> List<Bird> {
  claim if succeeds {
    result.size == birds.size and every at in 0..birds.size { is_sexed(result, birds, at) }
  }

  claim if succeeds and has_parents_first(birds) { is_in_order(result) }
  claim every inheritance: Inheritance {
    if fails { not stories.is_possible(inheritance, birds) }
  }

  var sexed = copy birds
  for done, chick in birds {
    invariant sexed.size == birds.size and every at in 0..birds.size { is_sexed(sexed, birds, at) }
    invariant if has_parents_first(birds) {
      every earlier in 0..done { has_earlier_parents(sexed, earlier) }
    }

    for (recorded_parent, sex) in [(chick.father, Sex.male), (chick.mother, Sex.female)] {
      parent = recorded_parent else continue
      if birds[parent].sex is some(recorded) and recorded != sex {
        fail ImpossibleTree.wrong_sex(birds[parent], chick)
      }

      if sexed[parent].sex is some(implied) and implied != sex { fail in_both_roles(birds, parent) }

      sexed[parent].sex = sex
    }
  }

  sexed
}

fn in_both_roles(birds: [Bird], parent: Size) -> ImpossibleTree {
  fathered = birds.first_where(chick => chick.father == parent) else panic("it's a father")
  mothered = birds.first_where(chick => chick.mother == parent) else panic("it's a mother")
  :father_and_mother(birds[parent], fathered, mothered)
}
