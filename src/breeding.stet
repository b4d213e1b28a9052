// Says which birds may be paired, and why the others may not. How related a pair may be is in
// kinship.stet.
import ./genetics { Sex }
import ./records { Bird }
import ./survey { Member, Solved }

// Why a bird can't be paired as a cock, or as a hen. If a pair has several of these, the keeper is
// told of the lowest in order. A doubt comes first, since it may be what leaves a sex unknown.
pub table Bar         | order: Int {
  doubted             | 0
  not_surely_that_sex | 1
  marked_no           | 2
  unseen              | 2
}

// Returns none if the bird may be paired as this sex.
fn bar(member: Member, sex: Sex, families: [Solved]) -> Bar? {
  bird = member.record(families)
  if bird.is_doubted { return :doubted }
  if bird.sex != sex or disputed_sex(member, families) is not none { return :not_surely_that_sex }
  match bird.breed {
    some(:yes) => none
    some(:no) => :marked_no
    // A bird that nobody saw may not be in the aviary at all, so for it a blank means no.
    none => if bird.looks is none { :unseen } else { none }
  }
}

// The same rule, for claims.
pub spec fn is_breeder(member: Member, sex: Sex, families: [Solved]) -> Bool {
  solved = families.get(member.family) else return false
  bird = solved.family.birds.get(member.bird) else return false
  row = solved.family.rows.get(member.bird) else return false
  not bird.is_doubted
    and bird.sex == sex
    and (solved.lineage.sex_of(row) else sex) == sex
    and bird.breed != :no
    and (bird.looks is not none or bird.breed == :yes)
}

// All the birds that may be paired as this sex, family by family.
pub fn breeders(families: [Solved], sex: Sex) -> List<Member> {
  claim every member: Member { result.has(member) == is_breeder(member, sex, families) }
  claim result.all_distinct(member => member)

  var members = List<Member>()
  for family, solved in families {
    for bird in 0..solved.family.birds.size {
      invariant every member: Member {
        members.has(member)
          == (is_breeder(member, sex, families)
            and (member.family < family or (member.family == family and member.bird < bird)))
      }

      next = Member { family, bird }
      if bar(next, sex, families) is none { members.push(next) }
    }
  }

  members
}

// `row` says where the bird is in the records.
pub data Barred { row: Size, bar: Bar }

// Returns the cock and then the hen, or fails with the reason that the keeper should be given.
pub fn cock_and_hen(a: Member, b: Member, families: [Solved]) -> (Member, Member) {
  claim if succeeds {
    (result == (a, b) or result == (b, a))
      and is_breeder(result.0, :male, families)
      and is_breeder(result.1, :female, families)
  }

  (cock, hen) = if a.record(families).sex == :male { (a, b) } else { (b, a) }
  barred = [(cock, Sex.male), (hen, Sex.female)].filter_map(((member, sex)) => {
    Barred { row: member.row(families), bar: try bar(member, sex, families) }
  })

  if barred.min_by(bird => (bird.bar.order, bird.row)) is some(first) { fail first }
  (cock, hen)
}

// The sex that the colors give the bird, if a doubted row has it as a parent of the other.
fn disputed_sex(member: Member, families: [Solved]) -> Sex? {
  shown = try member.record(families).sex
  written = try families[member.family].lineage.sex_of(member.row(families))
  if written != shown { shown } else { none }
}

// The colors give the parent this sex, but the chick's row, which is doubted, gives it the other.
// It's the first such chick in the records.
pub data Dispute { parent: Bird, sex: Sex, chick: Bird }

// In the order of the records.
pub fn disputes(families: [Solved], flock: [Bird]) -> List<Dispute> {
  var found = List<Dispute>()
  for family, solved in families {
    for bird, row in solved.family.rows {
      sex = disputed_sex(Member { family, bird }, families) else continue
      chick = flock.first_where(other => other.father == row or other.mother == row)
        else panic("only a chick's row can dispute a sex")
      found.push(Dispute { parent: flock[row], sex, chick })
    }
  }

  found.sorted_by(dispute => dispute.parent.line)
}
