// A family keeps copies of its birds, in an order of its own, with their parents renumbered. This
// says when those are true to the keeper's records. It's only for claims.
import ./genetics { Inheritance, Sex }
import ./records { Bird }
import ./stories { Life, Story }

// Each of `copies` is the bird in the matching one of `rows`, and no row is copied twice.
pub spec fn are_true_copies(copies: [Bird], rows: [Size], birds: [Bird]) -> Bool {
  copies.size == rows.size
    and rows.all_distinct(row => row)
    and every at in 0..rows.size { is_true_copy(copies, rows, birds, at) }
}

// It has the same record and the same parents. Only a blank sex may have been filled in.
pub spec fn is_true_copy(copies: [Bird], rows: [Size], birds: [Bird], at: Int) -> Bool {
  (some(copied), some(row)) = (copies.get(at), rows.get(at)) else return false
  bird = birds.get(row) else return false
  copied == Bird { ..bird, sex: copied.sex, father: copied.father, mother: copied.mother }
    and is_same_parent(copied.father, bird.father, rows)
    and is_same_parent(copied.mother, bird.mother, rows)
    and (copied.sex == bird.sex or bird.sex is none)
}

// A sex has been filled in only for a father or a mother.
pub spec fn are_sexed_by_role(copies: [Bird], rows: [Size], birds: [Bird]) -> Bool {
  every at, row in rows {
    copies.get(at) is some(copied)
      and birds.get(row) is some(bird)
      and (copied.sex == bird.sex or is_implied(copied.sex, row, rows, birds))
  }
}

// A copy has a sex only if the rows leave no doubt of it.
pub spec fn are_sexed_surely(
  inheritance: Inheritance,
  copies: [Bird],
  rows: [Size],
  birds: [Bird],
) -> Bool {
  every at, row in rows {
    if copies.get(at)?.sex is some(sex) {
      stories.leave_no_doubt(inheritance, birds, rows, row, sex)
    }
  }
}

pub spec fn is_same_parent(copied: Size?, recorded: Size?, rows: [Size]) -> Bool {
  at = copied else return recorded is none
  at < rows.size and recorded == rows[at]
}

// One of these rows has the bird as a parent of this sex.
pub spec fn is_implied(sex: Sex?, row: Size, rows: [Size], birds: [Bird]) -> Bool {
  any chick in rows {
    birds.get(chick) is some(bird) and has_parent(bird, sex, row)
  }
}

pub spec fn has_parent(chick: Bird, sex: Sex?, parent: Size) -> Bool {
  (sex == :male and chick.father == parent) or (sex == :female and chick.mother == parent)
}

// The copies, with no sex filled in.
pub spec fn as_recorded(copies: [Bird], rows: [Size], birds: [Bird]) -> [Bird] {
  range_list(0, copies.size).map(at => Bird { ..copies[at], sex: recorded_sex(rows, birds, at) })
}

spec fn recorded_sex(rows: [Size], birds: [Bird], at: Int) -> Sex? {
  row = rows.get(at) else return none
  birds.get(row)?.sex
}

// True copies are possible just if the rows that they came from are.
pub proof fn are_as_possible(
  inheritance: Inheritance,
  copies: [Bird],
  rows: [Size],
  birds: [Bird],
) {
  require are_true_copies(copies, rows, birds), are_sexed_by_role(copies, rows, birds)
  claim stories.is_possible(inheritance, copies) == stories.could_be_true(inheritance, birds, rows)

  prove every story: Story {
    if every row in rows { story.accounts_for(inheritance, birds, row) } {
      stories.is_possible(inheritance, copies)
    }
  } by {
    story_is_copied(story, inheritance, copies, rows, birds)
  }

  prove every story: Story {
    if story.accounts_for_all(inheritance, copies) {
      stories.could_be_true(inheritance, birds, rows)
    }
  } by {
    recorded = Story {
      lives: range_list(0, birds.size).map(row => life_at(story, position_of(row, rows))),
    }

    prove every at in 0..rows.size {
      rows[at] < birds.size and recorded.lives[rows[at]] == life_at(story, at)
    } by {
      prove is_true_copy(copies, rows, birds, at)
      prove position_of(rows[at], rows) == at
    }

    prove every at in 0..rows.size { recorded.accounts_for(inheritance, birds, rows[at]) } by {
      prove is_true_copy(copies, rows, birds, at) and story.accounts_for(inheritance, copies, at)
    }

    prove every row in rows { recorded.accounts_for(inheritance, birds, row) }
  }
}

// What's sure of a copy is sure of the bird in its row.
pub proof fn sex_is_as_sure(
  inheritance: Inheritance,
  copies: [Bird],
  rows: [Size],
  birds: [Bird],
  at: Size,
  sex: Sex,
) {
  require are_true_copies(copies, rows, birds), are_sexed_by_role(copies, rows, birds)
  require at < rows.size, stories.is_surely(inheritance, copies, at, sex)
  claim stories.leave_no_doubt(inheritance, birds, rows, rows[at], sex)

  prove every story: Story {
    if every row in rows { story.accounts_for(inheritance, birds, row) } {
      story.gives_sex(rows[at], sex)
    }
  } by {
    story_is_copied(story, inheritance, copies, rows, birds)
  }
}

spec fn copy_of(story: Story, rows: [Size]) -> Story {
  Story { lives: rows.map(row => life_at(story, row)) }
}

proof fn story_is_copied(
  story: Story,
  inheritance: Inheritance,
  copies: [Bird],
  rows: [Size],
  birds: [Bird],
) {
  require are_true_copies(copies, rows, birds), are_sexed_by_role(copies, rows, birds)
  require every row in rows { story.accounts_for(inheritance, birds, row) }
  claim copy_of(story, rows).accounts_for_all(inheritance, copies)
}

spec fn position_of(row: Int, rows: [Size]) -> Int {
  rows.find_where(other => other == row) else -1
}

spec fn life_at(story: Story, at: Int) -> Life {
  story.lives.get(at) else Life { hatched: 0, sex: :male, paternal: :plain, maternal: :plain }
}
