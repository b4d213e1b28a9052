// What it means for records to be possible. This is only for claims, and uses none of the program's
// rules of inheritance, so that a slip in those can't hide in it.
import ./genetics { Inheritance, Looks, Sex }
import ./records { Bird }

// A female with a sex-linked color has a `gap` where a male has his mother's copy.
pub type Allele = plain | color | gap

// The truth about one bird. `hatched` is a time, in any unit.
pub spec data Life { hatched: Int, sex: Sex, paternal: Allele, maternal: Allele }

// A life for each row of the records.
pub spec data Story { lives: [Life] }

// Whether some story accounts for what's recorded in each of these rows.
pub spec fn could_be_true(inheritance: Inheritance, birds: [Bird], rows: [Size]) -> Bool {
  any story: Story {
    every row in rows { story.accounts_for(inheritance, birds, row) }
  }
}

// The same, for all of the rows.
pub spec fn is_possible(inheritance: Inheritance, birds: [Bird]) -> Bool {
  any story: Story { story.accounts_for_all(inheritance, birds) }
}

// Every story that accounts for these rows gives the bird this sex.
pub spec fn leave_no_doubt(
  inheritance: Inheritance,
  birds: [Bird],
  rows: [Size],
  bird: Size,
  sex: Sex,
) -> Bool {
  every story: Story {
    if every row in rows { story.accounts_for(inheritance, birds, row) } {
      story.gives_sex(bird, sex)
    }
  }
}

// The same, for all of the rows.
pub spec fn is_surely(inheritance: Inheritance, birds: [Bird], bird: Int, sex: Sex) -> Bool {
  every story: Story {
    if story.accounts_for_all(inheritance, birds) { story.gives_sex(bird, sex) }
  }
}

pub spec fn Story.gives_sex(self, bird: Int, sex: Sex) -> Bool {
  @lives.get(bird) is some(life) and life.sex == sex
}

// These rows can't all be true, even if every other row were blank, and none could be left out.
pub spec fn is_conflict(inheritance: Inheritance, birds: [Bird], rows: [Size]) -> Bool {
  not is_possible_alone(inheritance, birds, rows) and every left_out in rows {
    is_possible_alone(inheritance, birds, rows.filter(row => row != left_out))
  }
}

// Whether these rows could all be true, if every other row were blank.
pub spec fn is_possible_alone(inheritance: Inheritance, birds: [Bird], rows: [Size]) -> Bool {
  any story: Story { story.accounts_for_only(inheritance, birds, rows) }
}

pub spec fn Story.accounts_for_only(
  self,
  inheritance: Inheritance,
  birds: [Bird],
  rows: [Size],
) -> Bool {
  every row in 0..birds.size {
    @lives.get(row) is some(life)
      and life.has_its_copies(inheritance)
      and (not rows.has(row) or @accounts_for(inheritance, birds, row))
  }
}

pub spec fn Story.accounts_for_all(self, inheritance: Inheritance, birds: [Bird]) -> Bool {
  every row in 0..birds.size { @accounts_for(inheritance, birds, row) }
}

pub spec fn Story.accounts_for(self, inheritance: Inheritance, birds: [Bird], row: Int) -> Bool {
  bird = birds.get(row) else return false
  life = @lives.get(row) else return false
  (bird.sex is none or bird.sex == life.sex)
    and (bird.looks is none or (bird.looks == :colored) == life.shows_color())
    and life.has_its_copies(inheritance)
    and @hands_down(bird.father, :male, life.paternal, life.hatched)
    and @hands_down(bird.mother, :female, life.maternal, life.hatched)
}

pub spec fn Life.has_its_copies(self, inheritance: Inheritance) -> Bool {
  @paternal is not :gap and (@maternal is :gap) == (inheritance is :sex_linked and @sex is :female)
}

pub spec fn Life.shows_color(self) -> Bool { @paternal is not :plain and @maternal is not :plain }

// A recorded parent is of the right sex, is older than its chick, and gives it one of its own two.
pub spec fn Story.hands_down(self, parent: Size?, sex: Sex, allele: Allele, hatched: Int) -> Bool {
  row = parent else return true
  life = @lives.get(row) else return false
  life.sex == sex
    and life.hatched < hatched
    and (allele == life.paternal or allele == life.maternal)
}
