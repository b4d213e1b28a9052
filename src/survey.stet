// Sorts the families into those that have odds, and those that can't be given any.
import ./conflicts { Conflict }
import ./copies
import ./deduction
import ./doubts
import ./family { Family, ImpossibleTree }
import ./genetics { Gene, Inheritance }
import ./lineage { Lineage }
import ./odds { Odds }
import ./merge_order { TooTangled }
import ./records { Bird }
import ./sexing
import ./stories

// `believed` is the records with the doubts set aside. The families are those that it gives.
pub data Survey {
  believed: ProofOnly<List<Bird>>,
  solved: List<Solved> = [],
  unsolved: List<Unsolved> = [],
}

// Each bird has its sex, if the records leave no doubt of it. The lineage is larger than the family
// if a doubt has split it.
pub data Solved { family: Family, odds: Odds, lineage: Frozen<Lineage> }

// A bird, by its family's position and its own position in that family.
pub data Member { family: Size, bird: Size }

pub fn Member.record(self, families: [Solved]) -> read Bird {
  families[@family].family.birds[@bird]
}

// Where the bird is in the records.
pub fn Member.row(self, families: [Solved]) -> Size { families[@family].family.rows[@bird] }

// The bird in this row of the records, or none if its family gets no odds.
pub fn Member.in_row(row: Size, families: [Solved]) -> Member? {
  claim if result is some(member) { member.row(families) == row }

  family = try families.find_where(solved => solved.family.rows.has(row))
  Member { family, bird: try families[family].family.rows.find(row) }
}

// `rows` says where each bird is in the records.
pub data Unsolved { birds: List<Bird>, rows: ProofOnly<List<Size>>, reason: Reason }

pub type Reason = impossible_tree(ImpossibleTree) | impossible_looks(List<Conflict>) | too_tangled

// How many of the families have the bird in this row of the records.
pub spec fn Survey.times_listed(self, row: Size) -> Int {
  @solved.count(solved => solved.family.rows.has(row))
    + @unsolved.count(unsolved => unsolved.rows.has(row))
}

// These are birds of the flock as they were recorded, with their parents, and all of one family.
pub spec fn is_family(birds: [Bird], rows: [Size], flock: [Bird]) -> Bool {
  copies.are_true_copies(birds, rows, flock) and family.are_linked(flock, rows)
}

// Only a family whose records could be true gets odds, and a bird has a sex only if that's sure.
pub spec fn Solved.is_right(self, inheritance: Inheritance, flock: [Bird]) -> Bool {
  is_family(@family.birds, @family.rows, flock)
    and stories.could_be_true(inheritance, flock, @family.rows)
    and copies.are_sexed_surely(inheritance, @family.birds, @family.rows, flock)
}

// A family is called impossible just if its records are, and each conflict is one in its rows as
// the keeper wrote them. No bird has a sex that only the colors tell.
pub spec fn Unsolved.is_right(self, inheritance: Inheritance, flock: [Bird]) -> Bool {
  is_family(@birds, @rows, flock)
    and copies.are_sexed_by_role(@birds, @rows, flock)
    and stories.could_be_true(inheritance, flock, @rows) == (@reason is :too_tangled)
    and if @reason is :impossible_looks(found) {
      not found.is_empty() and every conflict in found {
        stories.is_conflict(inheritance, copies.as_recorded(@birds, @rows, flock), conflict)
      }
    }
}

// Each doubt in the family is heeded, and its lineage has all of its birds, as they were written.
pub spec fn Solved.heeds_doubts(self, believed: [Bird], flock: [Bird]) -> Bool {
  @lineage.is_true_to(flock) and every row in @family.rows {
    doubts.is_heeded(believed, flock, row) and @lineage.tree.rows.has(row)
  }
}

pub spec fn Unsolved.heeds_doubts(self, believed: [Bird], flock: [Bird]) -> Bool {
  @reason is :impossible_tree(_) or every row in @rows { doubts.is_heeded(believed, flock, row) }
}

pub fn Survey.of(gene: Gene, flock: [Bird], max_cases: Int) -> Survey {
  // Each bird is in exactly one family, so an impossible family is reported, and gets no odds.
  claim every row in 0..flock.size { result.times_listed(row) == 1 }
  claim every solved in result.solved { solved.is_right(gene.inheritance, result.believed) }
  claim every unsolved in result.unsolved { unsolved.is_right(gene.inheritance, result.believed) }

  // Just the doubted birds' looks and parents are ignored, and they are unless there's a slip.
  claim doubts.are_believed(result.believed, flock)
  claim every solved in result.solved { solved.heeds_doubts(result.believed, flock) }
  claim every unsolved in result.unsolved { unsolved.heeds_doubts(result.believed, flock) }

  lineages = lineage.of_each(flock)
  believed = doubts.set_aside(flock, lineages)
  groups = family.split(believed)
  var survey = Survey { believed: proof_only(believed) }
  for done, rows in groups {
    invariant every row: Size {
      survey.times_listed(row) == groups[..done].count(group => group.has(row))
    }

    // The prover doesn't always find this one by itself.
    invariant every solved in survey.solved { solved.heeds_doubts(believed, flock) }

    prove if rows.size > 0 and lineages[rows[0]] is some(whole) {
      every row in rows {
        whole.tree.rows.has(row) and doubts.is_heeded(believed, flock, row)
      }
    } by {
      if rows.size > 0 and lineages[rows[0]] is some(whole) {
        doubts.join_no_families(believed, flock, rows, whole.tree.rows)
      }
    }

    survey.solved.push(solve(gene, believed, rows, lineages[rows[0]], max_cases)) catch unsolved {
      survey.unsolved.push(unsolved)
    }
  }

  survey
}

// `lineage` is the family's tree as it was written, before any doubt was set aside.
fn solve(
  gene: Gene,
  believed: [Bird],
  rows: [Size],
  lineage: Frozen<Lineage>?,
  max_cases: Int,
) -> Solved {
  proved require rows.all_distinct(row => row) and family.are_linked(believed, rows)
  claim if succeeds {
    result.is_right(gene.inheritance, believed)
      and identical(lineage, some(result.lineage))
      and every row: Size { result.family.rows.has(row) == rows.has(row) }
  }

  claim if fails Unsolved(unsolved) {
    unsolved.is_right(gene.inheritance, believed)
      and (unsolved.reason is :impossible_tree(_) or lineage is not none)
      and every row: Size { unsolved.rows.has(row) == rows.has(row) }
  }

  checked = Family.of(believed, rows) catch fault {
    members = family.select(believed, rows)
    fail Unsolved { birds: members, rows: proof_only(rows), reason: :impossible_tree(fault) }
  }

  whole = lineage else panic("a tree that could exist has a lineage")
  birds = checked.birds
  prove family.is_in_order(birds)
  prove family.are_linked(believed, checked.rows)
  proof copies.are_as_possible(gene.inheritance, birds, checked.rows, believed)
  candidates = deduction.deduce(gene, birds) else {
    recorded = family.select(believed, checked.rows)
    prove recorded == copies.as_recorded(birds, checked.rows, believed)
    reason = Reason.impossible_looks(conflicts.find_all(gene, recorded))
    fail Unsolved { birds, rows: proof_only(checked.rows), reason }
  }

  found = Odds.of(gene, checked, candidates, max_cases) catch TooTangled {} {
    fail Unsolved { birds, rows: proof_only(checked.rows), reason: :too_tangled }
  }

  sexed = sexing.with_sexes_told(gene, checked, candidates, found)
  prove every at, row in checked.rows {
    if sexed.birds[at].sex is some(sex) {
      stories.leave_no_doubt(gene.inheritance, believed, checked.rows, row, sex)
    }
  } by {
    copies.sex_is_as_sure(
      gene.inheritance,
      birds,
      checked.rows,
      believed,
      at,
      sexed.birds[at].sex else :male,
    )
  }

  Solved { family: sexed, odds: found, lineage: whole }
}
