// Ancestry and relatedness as they follow from the keeper's own rows, in whatever order those are.
// This is only for claims. Its lemmas tie it to what the program works out in a renumbered family.
part proofs/descent

import ./copies
import ./family
import ./kinship
import ./records { Bird }

// Whether going up this many generations from the chick can lead to the ancestor.
pub spec fn descends(flock: [Bird], chick: Size?, ancestor: Size, generations: Int) -> Bool {
  decreases generations

  row = chick else return false
  bird = flock.get(row) else return false
  if generations <= 0 { return generations == 0 and row == ancestor }
  descends(flock, bird.father, ancestor, generations - 1)
    or descends(flock, bird.mother, ancestor, generations - 1)
}

pub spec data Generations { count: Int }

// Every bird is in its own line.
pub spec fn is_in_line(flock: [Bird], chick: Size?, ancestor: Size) -> Bool {
  any generations: Generations { descends(flock, chick, ancestor, generations.count) }
}

// Two birds' relatedness in parts of 2^steps, counting the chains of up to `steps` parents and
// chicks that link them. Nothing is rounded, so it's exact once `steps` is large enough. A bird is
// half as related to another as its two parents are together, unless it's that one's ancestor.
pub spec fn relatedness(flock: [Bird], first: Size?, second: Size?, steps: Int) -> Int {
  claim result >= 0
  decreases steps + 1

  (some(a), some(b)) = (first, second) else return 0
  if steps < 0 or a >= flock.size or b >= flock.size { return 0 }
  if a == b {
    return (1 << steps) + relatedness(flock, flock[a].father, flock[a].mother, steps - 1)
  }

  if is_in_line(flock, b, a) {
    relatedness(flock, a, flock[b].father, steps - 1)
      + relatedness(flock, a, flock[b].mother, steps - 1)
  } else {
    relatedness(flock, flock[a].father, b, steps - 1)
      + relatedness(flock, flock[a].mother, b, steps - 1)
  }
}

// A check on that definition: the chicks of two birds from outside are related by exactly a half.
pub proof fn siblings_are_half_related(
  flock: [Bird],
  father: Size,
  mother: Size,
  a: Size,
  b: Size,
) {
  require father < flock.size,
    mother < flock.size,
    a < flock.size,
    b < flock.size,
    father != mother,
    a != b
  require every row in [father, mother] { flock[row].father is none and flock[row].mother is none }
  require every row in [a, b] { flock[row].father == father and flock[row].mother == mother }
  claim relatedness(flock, a, b, 2) == 2 and relatedness(flock, a, b, 3) == 4

  prove not is_in_line(flock, b, a)
  prove is_in_line(flock, b, father) and is_in_line(flock, b, mother)
}

// A bird's ancestors are all in its family, and come before it.
pub proof fn ancestors_are_copied(
  birds: [Bird],
  rows: [Size],
  flock: [Bird],
  chick: Size,
  ancestor: Size,
  generations: Int,
) {
  require copies.are_true_copies(birds, rows, flock), family.is_in_order(birds), chick < birds.size
  claim if descends(flock, rows[chick], ancestor, generations) {
    rows[..chick + 1].has(ancestor) and (generations == 0 or rows[..chick].has(ancestor))
  }

  decreases chick

  if birds[chick].father is some(at) {
    ancestors_are_copied(birds, rows, flock, at, ancestor, generations - 1)
  }

  if birds[chick].mother is some(at) {
    ancestors_are_copied(birds, rows, flock, at, ancestor, generations - 1)
  }
}

// The program never takes two birds of a family for less related than the records make them.
pub proof fn is_never_understated(
  birds: [Bird],
  rows: [Size],
  flock: [Bird],
  a: Size,
  b: Size,
  steps: Int,
) {
  require copies.are_true_copies(birds, rows, flock), family.is_in_order(birds)
  require a < birds.size, b < birds.size, steps >= 0
  claim relatedness(flock, rows[a], rows[b], steps) * kinship.whole
    <= kinship.related(birds, a, b) * (1 << steps)
  decreases steps

  if a > b { younger_is_no_ancestor(birds, rows, flock, b, a) }
  if a < b {
    younger_is_no_ancestor(birds, rows, flock, a, b)
    either_bird_will_do(flock, rows[a], rows[b], steps)
  }

  if steps == 0 { return }
  (father, mother) = (birds[max(a, b)].father, birds[max(a, b)].mother)
  half = 1 << (steps - 1)
  prove (1 << steps) == 2 * half
  if a == b {
    if father is some(f) and mother is some(m) {
      is_never_understated(birds, rows, flock, f, m, steps - 1)
    }

    between_parents = kinship.related(birds, father else -1, mother else -1)
    prove relatedness(flock, flock[rows[a]].father, flock[rows[a]].mother, steps - 1)
        * kinship.whole
      <= between_parents * half
    prove 2 * kinship.whole + between_parents <= 2 * kinship.related(birds, a, b)
  } else {
    by_father = kinship.related(birds, father else -1, min(a, b))
    by_mother = kinship.related(birds, mother else -1, min(a, b))
    if father is some(at) {
      is_never_understated(
        birds,
        rows,
        flock,
        if a > b { at } else { a },
        if a > b { b } else { at },
        steps - 1,
      )
    }

    if mother is some(at) {
      is_never_understated(
        birds,
        rows,
        flock,
        if a > b { at } else { a },
        if a > b { b } else { at },
        steps - 1,
      )
    }

    prove relatedness(flock, rows[a], rows[b], steps) * kinship.whole
      <= by_father * half + by_mother * half
  }
}

// Any ancestor that two birds share counts for at least a half for each generation between them.
pub proof fn shared_ancestor_counts(
  birds: [Bird],
  rows: [Size],
  flock: [Bird],
  a: Size,
  b: Size,
  ancestor: Size,
  above_a: Int,
  above_b: Int,
) {
  require copies.are_true_copies(birds, rows, flock), family.is_in_order(birds)
  require a < birds.size, b < birds.size, above_a >= 0, above_b >= 0
  require descends(flock, rows[a], ancestor, above_a), descends(flock, rows[b], ancestor, above_b)
  claim kinship.related(birds, a, b) * (1 << (above_a + above_b)) >= kinship.whole
  decreases (above_a + above_b, Int(a < b))

  if a == b { return }

  if a < b {
    shared_ancestor_counts(birds, rows, flock, b, a, ancestor, above_b, above_a)
    return
  }

  ancestors_are_copied(birds, rows, flock, b, ancestor, above_b)
  is_by_father = descends(flock, flock[rows[a]].father, ancestor, above_a - 1)
  parent = (if is_by_father { birds[a].father } else { birds[a].mother }) else 0
  shared_ancestor_counts(birds, rows, flock, parent, b, ancestor, above_a - 1, above_b)
}

// Two birds with no ancestor in common aren't related at all.
pub proof fn strangers_are_unrelated(flock: [Bird], first: Size?, second: Size?, steps: Int) {
  require every ancestor: Size {
    not (is_in_line(flock, first, ancestor) and is_in_line(flock, second, ancestor))
  }

  claim relatedness(flock, first, second, steps) == 0
  decreases steps + 1

  if first is some(a) and second is some(b) and steps >= 0 and a < flock.size and b < flock.size {
    strangers_are_unrelated(flock, flock[a].father, b, steps - 1)
    strangers_are_unrelated(flock, flock[a].mother, b, steps - 1)
  }
}
