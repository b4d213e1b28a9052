// Points to the few records that make a family impossible, so that the keeper knows what to check.
part proofs/conflicts

import ./deduction
import ./family
import ./genetics { Gene, Inheritance }
import ./records { Bird }
import ./stories

// The positions of some birds whose rows can't all be true, even if every other row were blank. If
// any one of them were blank too, the rest could be.
pub type Conflict = List<Size>

// After each conflict it sets aside that conflict's last bird, and looks for another, so that one
// run shows every chick that may be wrong. Parents have to come before their chicks, and no sex may
// have been filled in, since it would hide the row that it came from.
pub fn find_all(gene: Gene, birds: [Bird]) -> List<Conflict> {
  proved require family.has_parents_first(birds)
  claim every conflict in result { stories.is_conflict(gene.inheritance, birds, conflict) }
  claim if result.is_empty() { stories.is_possible(gene.inheritance, birds) }

  var trusted = List.filled_by(birds.size, position => Size(position)), found = List<Conflict>()
  while not is_possible(gene, birds, trusted) {
    conflict = find_one(gene, birds, trusted)
    last = conflict.last() else panic("with nothing recorded, any flock is possible")
    trusted.retain(position => position != last)
    found.push(conflict)
  }

  found
}

// Goes through the suspects for the first that can't be true along with those before it. That one
// is in the conflict, and the rest of the conflict is before it.
fn find_one(gene: Gene, birds: [Bird], suspects: [Size]) -> Conflict {
  proved require family.has_parents_first(birds)
  proved require not stories.is_possible_alone(gene.inheritance, birds, suspects)
  claim stories.is_conflict(gene.inheritance, birds, result)

  var conflict = List<Size>(), end = suspects.size
  while is_possible(gene, birds, conflict) {
    invariant can_be_completed(gene.inheritance, birds, conflict, suspects[..end])

    next = count_believable(gene, birds, conflict, suspects[..end])
    proof clashing_row_is_needed(gene.inheritance, birds, conflict, suspects, end, next)
    conflict.insert(0, suspects[next])
    end = next
  }

  conflict
}

// How many of the suspects, from the first on, could be true along with the trusted rows.
fn count_believable(gene: Gene, birds: [Bird], trusted: [Size], suspects: [Size]) -> Size {
  proved require family.has_parents_first(birds)
  proved require stories.is_possible_alone(gene.inheritance, birds, trusted)
  proved require not stories.is_possible_alone(gene.inheritance, birds, trusted + suspects)
  claim result < suspects.size
    and stories.is_possible_alone(gene.inheritance, birds, trusted + suspects[..result])
    and not stories.is_possible_alone(gene.inheritance, birds, trusted + suspects[..result + 1])

  var believable = 0, too_many = suspects.size
  while believable + 1 < too_many {
    middle = (believable + too_many) / 2
    if is_possible(gene, birds, trusted + suspects[..middle]) {
      believable = middle
    } else {
      too_many = middle
    }
  }

  believable
}

// Whether the records of just these birds could all be true.
fn is_possible(gene: Gene, birds: [Bird], trusted: [Size]) -> Bool {
  proved require family.has_parents_first(birds)
  claim result == stories.is_possible_alone(gene.inheritance, birds, trusted)

  var believed = birds.map(bird => Bird { name: bird.name, line: bird.line })
  for done, position in trusted {
    invariant has_only(believed, birds, trusted[..done])

    believed[position] = birds[position]
  }

  sexed = family.with_parents_sexed(believed) catch _ { return false }
  deduction.deduce(gene, sexed) is not none
}
