part of descent

proof fn lines_go_through_parents(flock: [Bird], chick: Size, ancestor: Size) {
  require chick < flock.size
  claim if chick == ancestor
      or is_in_line(flock, flock[chick].father, ancestor)
      or is_in_line(flock, flock[chick].mother, ancestor) {
    is_in_line(flock, chick, ancestor)
  }
}

proof fn younger_is_no_ancestor(
  birds: [Bird],
  rows: [Size],
  flock: [Bird],
  older: Size,
  younger: Size,
) {
  require copies.are_true_copies(birds, rows, flock),
    family.is_in_order(birds),
    older < younger < birds.size
  claim rows[older] != rows[younger] and not is_in_line(flock, rows[older], rows[younger])

  prove every up: Generations { not descends(flock, rows[older], rows[younger], up.count) } by {
    ancestors_are_copied(birds, rows, flock, older, rows[younger], up.count)
  }
}

// If neither bird is the other's ancestor, it doesn't matter whose parents stand in for it.
proof fn either_bird_will_do(flock: [Bird], first: Size?, b: Size, steps: Int) {
  require b < flock.size, not is_in_line(flock, first, b)
  claim relatedness(flock, first, b, steps)
    == relatedness(flock, first, flock[b].father, steps - 1)
      + relatedness(flock, first, flock[b].mother, steps - 1)
  decreases steps + 1

  if first is some(a) and a < flock.size and steps >= 0 {
    either_bird_will_do(flock, flock[a].father, b, steps - 1)
    either_bird_will_do(flock, flock[a].mother, b, steps - 1)
    lines_go_through_parents(flock, a, a)
  }
}
