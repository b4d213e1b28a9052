// Points to the few records that make a family impossible, so that the keeper knows what to check.
import ./deduction
import ./genetics { Gene }
import ./records { Bird }

// The positions of some birds whose recorded looks and parents can't all be true, whatever the
// other rows say. If any one of them were unrecorded, the rest could be.
pub type Conflict = List<Size>

// After each conflict it sets aside that conflict's last bird, and looks for another, so that one
// run shows every chick that's in doubt. Parents have to come before their chicks.
pub fn find_all(gene: Gene, birds: [Bird]) -> List<Conflict> {
  var trusted = List.filled_by(birds.size, position => Size(position)), found = List<Conflict>()
  while not is_possible(gene, birds, trusted) {
    conflict = find_one(gene, birds, trusted)
    last = conflict.last() else panic("with nothing recorded, any flock is possible")
    trusted.retain(position => position != last)
    found.push(conflict)
  }

  found
}

// Goes through the suspects for the first that can't be true along with those before it. That one
// is in the conflict, and the rest of the conflict is before it.
fn find_one(gene: Gene, birds: [Bird], suspects: [Size]) -> Conflict {
  var conflict = List<Size>(), end = suspects.size
  while is_possible(gene, birds, conflict) {
    end = List
      .filled_by(end, i => i)
      .partition_point(i => { is_possible(gene, birds, copy conflict + suspects[..i + 1]) })

    conflict.insert(0, suspects[end])
  }

  conflict
}

// Whether the records of just these birds could all be true.
fn is_possible(gene: Gene, birds: [Bird], trusted: [Size]) -> Bool {
  var believed = birds.map(bird => Bird { ..bird, looks: none, father: none, mother: none })
  for position in trusted { believed[position] = birds[position] }
  deduction.deduce(gene, believed) is not none
}
