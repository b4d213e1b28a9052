// What the keeper is promised, from the rows that were read to the results that are printed.
part proofs/promises

import ./cages
import ./clutch { Clutch }
import ./copies
import ./descent
import ./doubts
import ./family
import ./genetics { Gene, Inheritance, Sex }
import ./kinship
import ./lineage { Lineage }
import ./pairings { Pairing, Top, Wishes }
import ./records { Bird }
import ./season { Season }
import ./share { Share }
import ./stories { Story }
import ./survey { Member, Solved, Survey }

// Records that could be true are never called impossible.
pub proof fn possible_records_are_believed(gene: Gene, flock: [Bird], max_cases: Int) {
  require stories.is_possible(gene.inheritance, flock)
  claim if Survey.of(gene, flock, max_cases) returns found {
    every unsolved in found.unsolved { unsolved.reason is :too_tangled }
  }
}

// A suggested pairing never joins birds more closely related than the keeper allows, by all the
// parents that were written down. It never has a doubted bird, a father as its hen, or a mother as
// its cock.
pub proof fn pairings_are_safe(
  gene: Gene,
  flock: [Bird],
  max_cases: Int,
  next_clutch: Clutch,
  wishes: Wishes,
  top: Top,
) {
  claim if Survey.of(gene, flock, max_cases) returns found {
    if pairings.rank(found.solved, next_clutch, wishes, top) returns ranking {
      every pairing in ranking.best {
        is_safe_pair(
          gene.inheritance, flock, found, pairing.male, pairing.female, wishes.max_related,
        )
      }
    }
  }

  permitted_pairs_are_safe(gene.inheritance, flock, wishes.max_related)
}

// Nor does a plan, even in a kept pair, and it has no bird that's marked `no` or doubted.
pub proof fn plans_are_safe(
  gene: Gene,
  flock: [Bird],
  max_cases: Int,
  next_clutch: Clutch,
  wishes: Wishes,
  decided: Season,
) {
  claim if Survey.of(gene, flock, max_cases) returns found {
    if cages.plan(found.solved, next_clutch, wishes, decided) returns plan {
      every cage in plan {
        is_safe_pair(
          gene.inheritance, flock, found, cage.pairing.male, cage.pairing.female,
          wishes.max_related,
        )
      }
    }
  }

  permitted_pairs_are_safe(gene.inheritance, flock, wishes.max_related)
}

// The row of the records that has this bird, whose name is the one that's printed.
spec fn row_of(member: Member, found: Survey) -> Size {
  solved = found.solved.get(member.family) else return 0
  solved.family.rows.get(member.bird) else 0
}

spec fn is_safe_pair(
  inheritance: Inheritance,
  flock: [Bird],
  found: Survey,
  cock: Member,
  hen: Member,
  limit: Share,
) -> Bool {
  (male, female) = (row_of(cock, found), row_of(hen, found))
  can_breed_as(inheritance, flock, found, cock, :male)
    and can_breed_as(inheritance, flock, found, hen, :female)
    // No row that was written, doubted or not, has the hen as a father or the cock as a mother.
    and (every chick in flock { chick.father != female and chick.mother != male })
    and (every steps: Size {
      descent.relatedness(flock, male, female, steps) * limit.denominator
        <= limit.numerator * (1 << steps)
    })
    // So a limit of 0 allows no shared ancestor, and one below 25% no shared parent.
    and every link: Link {
      if link.joins(flock, male, female) {
        limit.denominator <= limit.numerator * (1 << link.length())
      }
    }
}

// An ancestor of both birds, or one of the two, and how many generations it is above each.
data Link { ancestor: Size, above_male: Size, above_female: Size }

spec fn Link.length(self) -> Int { @above_male + @above_female }

spec fn Link.joins(self, flock: [Bird], male: Size, female: Size) -> Bool {
  descent.descends(flock, male, @ancestor, @above_male)
    and descent.descends(flock, female, @ancestor, @above_female)
}

// It isn't marked `no` or doubted, and it was seen or else is marked `yes`. Its family's rows could
// be true, but only if it's of this sex.
spec fn can_breed_as(
  inheritance: Inheritance,
  flock: [Bird],
  found: Survey,
  member: Member,
  sex: Sex,
) -> Bool {
  solved = found.solved.get(member.family) else return false
  bird = flock.get(row_of(member, found)) else return false
  bird.breed != :no
    and (bird.looks is not none or bird.breed == :yes)
    and not bird.is_doubted
    and stories.could_be_true(inheritance, found.believed, solved.family.rows)
    and stories.leave_no_doubt(
      inheritance,
      found.believed,
      solved.family.rows,
      row_of(member, found),
      sex,
    )
}

// Birds of different families share no ancestor, and neither is the other's, except through a
// doubted bird's parents.
pub proof fn families_share_no_ancestor(
  gene: Gene,
  flock: [Bird],
  max_cases: Int,
  a: Member,
  b: Member,
  ancestor: Size,
) {
  require a.family != b.family
  claim if Survey.of(gene, flock, max_cases) returns found {
    not (has_ancestor(found, a, ancestor) and has_ancestor(found, b, ancestor))
  }

  prove every found: Survey {
    if is_right(found, gene.inheritance, flock) and is_member(a, found) and is_member(b, found) {
      not (has_ancestor(found, a, ancestor) and has_ancestor(found, b, ancestor))
    }
  } by {
    are_strangers(gene.inheritance, flock, found, a, b, ancestor)
  }
}

spec fn has_ancestor(found: Survey, member: Member, ancestor: Size) -> Bool {
  is_member(member, found) and descent.is_in_line(found.believed, row_of(member, found), ancestor)
}

spec fn is_member(member: Member, found: Survey) -> Bool {
  found.solved.get(member.family) is some(solved) and member.bird < solved.family.birds.size
}
