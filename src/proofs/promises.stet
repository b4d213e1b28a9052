part of promises

// What `Survey.of` claims of the families that get odds.
spec fn is_right(found: Survey, inheritance: Inheritance, flock: [Bird]) -> Bool {
  (every row in 0..flock.size { found.times_listed(row) == 1 })
    and doubts.are_believed(found.believed, flock)
    and every solved in found.solved {
      solved.is_right(inheritance, found.believed) and solved.heeds_doubts(found.believed, flock)
    }
}

proof fn is_listed_twice(families: [Solved], first: Size, second: Size, row: Size) {
  require first < second < families.size
  require families[first].family.rows.has(row), families[second].family.rows.has(row)
  claim families.count(solved => solved.family.rows.has(row)) >= 2
}

proof fn ancestor_is_in_family(flock: [Bird], members: family.Family, chick: Size, ancestor: Size) {
  require copies.are_true_copies(members.birds, members.rows, flock), chick < members.birds.size
  claim if descent.is_in_line(flock, members.rows[chick], ancestor) {
    members.rows.has(ancestor) and ancestor < flock.size
  }

  prove every up: descent.Generations {
    if descent.descends(flock, members.rows[chick], ancestor, up.count) {
      members.rows.has(ancestor)
    }
  } by {
    descent.ancestors_are_copied(members.birds, members.rows, flock, chick, ancestor, up.count)
  }
}

proof fn are_strangers(
  inheritance: Inheritance,
  flock: [Bird],
  found: Survey,
  a: Member,
  b: Member,
  ancestor: Size,
) {
  require is_right(found, inheritance, flock),
    a.family != b.family,
    is_member(a, found),
    is_member(b, found)
  claim not (descent.is_in_line(found.believed, row_of(a, found), ancestor)
    and descent.is_in_line(found.believed, row_of(b, found), ancestor))

  ancestor_is_in_family(found.believed, found.solved[a.family].family, a.bird, ancestor)
  ancestor_is_in_family(found.believed, found.solved[b.family].family, b.bird, ancestor)
  if descent.is_in_line(found.believed, row_of(a, found), ancestor)
      and descent.is_in_line(found.believed, row_of(b, found), ancestor) {
    is_listed_twice(found.solved, min(a.family, b.family), max(a.family, b.family), ancestor)
  }
}

proof fn ancestor_is_on_same_side(
  flock: [Bird],
  side: [Size],
  chick: Size,
  ancestor: Size,
  generations: Int,
) {
  require family.keeps_chicks_with_parents(flock, side)
  claim if descent.descends(flock, chick, ancestor, generations) {
    side.has(ancestor) == side.has(chick)
  }

  decreases generations

  if generations <= 0 or chick >= flock.size { return }
  if flock[chick].father is some(row) {
    ancestor_is_on_same_side(flock, side, row, ancestor, generations - 1)
  }

  if flock[chick].mother is some(row) {
    ancestor_is_on_same_side(flock, side, row, ancestor, generations - 1)
  }
}

proof fn line_keeps_to_its_side(flock: [Bird], side: [Size], chick: Size, ancestor: Size) {
  require family.keeps_chicks_with_parents(flock, side)
  claim if descent.is_in_line(flock, chick, ancestor) { side.has(ancestor) == side.has(chick) }

  prove every up: descent.Generations {
    if descent.descends(flock, chick, ancestor, up.count) { side.has(ancestor) == side.has(chick) }
  } by {
    ancestor_is_on_same_side(flock, side, chick, ancestor, up.count)
  }
}

proof fn scaled(x: Int, y: Int, scale: Int, limit: Share) {
  require scale >= 0,
    x * kinship.whole <= y * scale,
    y * limit.denominator <= limit.numerator * kinship.whole
  claim x * limit.denominator <= limit.numerator * scale

  prove x * kinship.whole * limit.denominator <= y * scale * limit.denominator
}

// A bird's lineage has all of its chicks, so it has the sex that each of their rows gives it.
proof fn parent_is_sexed(flock: [Bird], whole: Lineage, parent: Size) {
  require whole.is_true_to(flock), whole.tree.rows.has(parent)
  claim every chick in flock {
    (chick.father != parent or whole.sex_of(parent) == :male)
      and (chick.mother != parent or whole.sex_of(parent) == :female)
  }
}

// The ranking and the plan both claim that their pairs are permitted, and this does the rest.
proof fn permitted_pairs_are_safe(inheritance: Inheritance, flock: [Bird], limit: Share) {
  claim every found: Survey {
    every pairing: Pairing {
      if is_right(found, inheritance, flock)
          and pairings.is_permitted(pairing.male, pairing.female, found.solved, limit) {
        is_safe_pair(inheritance, flock, found, pairing.male, pairing.female, limit)
      }
    }
  } by {
    permitted_pair_is_safe(inheritance, flock, found, pairing.male, pairing.female, limit)
  }
}

proof fn permitted_pair_is_safe(
  inheritance: Inheritance,
  flock: [Bird],
  found: Survey,
  male: Member,
  female: Member,
  limit: Share,
) {
  require is_right(found, inheritance, flock),
    pairings.is_permitted(male, female, found.solved, limit)
  claim is_safe_pair(inheritance, flock, found, male, female, limit)

  (cock, hen) = (row_of(male, found), row_of(female, found))
  his_family = found.solved[male.family].family
  her_family = found.solved[female.family].family
  prove copies.is_true_copy(his_family.birds, his_family.rows, found.believed, male.bird)
  prove copies.is_true_copy(her_family.birds, her_family.rows, found.believed, female.bird)
  prove doubts.is_heeded(found.believed, flock, cock)
    and doubts.is_heeded(found.believed, flock, hen)
  parent_is_sexed(flock, found.solved[male.family].lineage, cock)
  parent_is_sexed(flock, found.solved[female.family].lineage, hen)
  lineage = found.solved[male.family].lineage
  (birds, rows) = (lineage.tree.birds, lineage.tree.rows)
  if not rows.has(hen) {
    prove every ancestor: Size {
      not (descent.is_in_line(flock, cock, ancestor) and descent.is_in_line(flock, hen, ancestor))
    } by {
      // His ancestors are all in the lineage, and none of hers is.
      line_keeps_to_its_side(flock, rows, cock, ancestor)
      line_keeps_to_its_side(flock, rows, hen, ancestor)
    }

    prove every steps: Size { descent.relatedness(flock, cock, hen, steps) == 0 } by {
      descent.strangers_are_unrelated(flock, cock, hen, steps)
    }

    return
  }

  (his, hers) = (lineage.positions.get(cock) else 0, lineage.positions.get(hen) else 0)
  prove rows.get(his) == cock and rows.get(hers) == hen
  related = kinship.related(birds, his, hers)
  prove every steps: Size {
    descent.relatedness(flock, cock, hen, steps) * limit.denominator
      <= limit.numerator * (1 << steps)
  } by {
    descent.is_never_understated(birds, rows, flock, his, hers, steps)
    scaled(descent.relatedness(flock, cock, hen, steps), related, 1 << steps, limit)
  }

  prove every link: Link {
    if link.joins(flock, cock, hen) { limit.denominator <= limit.numerator * (1 << link.length()) }
  } by {
    descent.shared_ancestor_counts(
      birds, rows, flock, his, hers, link.ancestor, link.above_male, link.above_female,
    )
    scaled(1, related, 1 << link.length(), limit)
  }
}
