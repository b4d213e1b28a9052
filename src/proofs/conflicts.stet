// Why the search ends with rows that conflict, and with no others.
part of conflicts

// These are the birds, with every other row blank.
spec fn has_only(believed: [Bird], birds: [Bird], rows: [Size]) -> Bool {
  believed.size == birds.size and every at, bird in birds {
    believed[at] == if rows.has(at) { bird } else { Bird { name: bird.name, line: bird.line } }
  }
}

proof fn fewer_rows_are_possible(
  inheritance: Inheritance,
  birds: [Bird],
  rows: [Size],
  fewer: [Size],
) {
  require every row in fewer { rows.has(row) }
  claim if stories.is_possible_alone(inheritance, birds, rows) {
    stories.is_possible_alone(inheritance, birds, fewer)
  }
}

// Without this row, the others could be true.
spec fn is_needed(inheritance: Inheritance, birds: [Bird], rows: [Size], needed: Size) -> Bool {
  stories.is_possible_alone(inheritance, birds, rows.filter(row => row != needed))
}

proof fn stays_needed(
  inheritance: Inheritance,
  birds: [Bird],
  rows: [Size],
  fewer: [Size],
  needed: Size,
) {
  require every row in fewer { rows.has(row) }
  claim if is_needed(inheritance, birds, rows, needed) {
    is_needed(inheritance, birds, fewer, needed)
  }

  fewer_rows_are_possible(
    inheritance,
    birds,
    rows.filter(row => row != needed),
    fewer.filter(row => row != needed),
  )
}

// The rows that were found can't be true along with the suspects, and each is needed for that.
spec fn can_be_completed(
  inheritance: Inheritance,
  birds: [Bird],
  found: [Size],
  suspects: [Size],
) -> Bool {
  not stories.is_possible_alone(inheritance, birds, found + suspects)
    and every row in found { is_needed(inheritance, birds, found + suspects, row) }
}

proof fn clashing_row_is_needed(
  inheritance: Inheritance,
  birds: [Bird],
  found: [Size],
  suspects: [Size],
  end: Size,
  next: Size,
) {
  require next < end <= suspects.size, can_be_completed(inheritance, birds, found, suspects[..end])
  require stories.is_possible_alone(inheritance, birds, found + suspects[..next])
  require not stories.is_possible_alone(inheritance, birds, found + suspects[..next + 1])
  claim can_be_completed(inheritance, birds, [suspects[next]] + found, suspects[..next])

  rows = [suspects[next]] + found + suspects[..next]
  fewer_rows_are_possible(
    inheritance,
    birds,
    found + suspects[..next],
    rows.filter(row => row != suspects[next]),
  )
  prove every row in found { is_needed(inheritance, birds, rows, row) } by {
    stays_needed(inheritance, birds, found + suspects[..end], rows, row)
  }
}
