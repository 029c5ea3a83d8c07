// How lists of saved rows agree with one another, and with the count in pull_count.stet.
part of state

proof fn same_rows(a: [(Text, Load)], b: [(Text, Load)]) {
  require a.all_distinct(row => row.0) and b.all_distinct(row => row.0)
  require every row in a { b.has(row) }
  require every row in b { a.has(row) }
  claim is_permutation(a, b)
}

// Choosing loads by their placements gives the same, whether they're rows or Occupants.
proof fn same_choice(rows: [(Text, Load)], is_chosen: fn(Placement) -> Bool) {
  claim identical(
    rows.filter(row => is_chosen(row.1.placement)).map(occupant_of),
    rows.map(occupant_of).filter(it => is_chosen(it.placement)),
  )

  if rows.size > 0 { same_choice(rows[..rows.size - 1], is_chosen) }
}

// The loads that `loads_during` finds, as the rules of blocking see them.
pub proof fn same_occupants(db: State, rows: [(Text, Load)], span: Stay) {
  require is_permutation(rows, db.load_rows().filter(row => row.1.placement.touches(span)))
  claim is_permutation(
    rows.map(occupant_of),
    db.occupants().filter(it => it.placement.touches(span)),
  )

  same_choice(db.load_rows(), it => it.touches(span))
}

proof fn one_more_row(without: State, db: State, id: Text, load: Load) {
  require without.load_row(id) is none and db.load_row(id) == load
  require every other: Text { other == id or db.load_row(other) == without.load_row(other) }
  claim total_pulls(db.occupants())
    == total_pulls(without.occupants()) + added_pulls(load.occupant(id), without.occupants())

  rows = without.load_rows() + [(id, load)]
  same_rows(db.load_rows(), rows)
  pull_count.order_does_not_count(db.occupants(), without.occupants() + [load.occupant(id)])
}
