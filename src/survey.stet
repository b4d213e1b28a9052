// Sorts the families into those that have odds, and those that can't be given any.
import ./conflicts { Conflict }
import ./deduction
import ./family { Family, ImpossibleTree }
import ./genetics { Gene }
import ./odds { Odds }
import ./plan { TooTangled }
import ./records { Bird }

pub data Survey { solved: List<Solved> = [], unsolved: List<Unsolved> = [] }
pub data Solved { family: Family, odds: Odds }
pub data Unsolved { birds: List<Bird>, reason: Reason }

pub type Reason = impossible_tree(ImpossibleTree) | impossible_looks(List<Conflict>) | too_tangled

pub fn Survey.of(gene: Gene, flock: [Bird], max_cells: Int) -> Survey {
  var survey = Survey {}
  for rows in family.split(flock) {
    survey.solved.push(solve(gene, flock, rows, max_cells)) catch unsolved {
      survey.unsolved.push(unsolved)
    }
  }

  survey
}

fn solve(gene: Gene, flock: [Bird], rows: [Size], max_cells: Int) -> Solved {
  proved require rows.all_distinct(row => row)

  checked = Family.of(flock, rows) catch fault {
    fail Unsolved { birds: family.select(flock, rows), reason: :impossible_tree(fault) }
  }

  birds = checked.birds
  candidates = deduction.deduce(gene, birds)
    else fail Unsolved { birds, reason: :impossible_looks(conflicts.find_all(gene, birds)) }

  found = Odds.of(gene, checked, candidates, max_cells) catch TooTangled {} {
    fail Unsolved { birds, reason: :too_tangled }
  }

  Solved { family: checked, odds: found }
}
