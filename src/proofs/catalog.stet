// What holds while Catalog.new works through the tables.
part of catalog

// The codes agree with the tables before `index`, and each has been closed or is in `in_force`.
spec fn are_right_so_far(
  codes: [Code],
  in_force: Map<Text, Size>,
  tables: [Table],
  index: Int,
) -> Bool {
  meanings_are_apart(codes)
    and points_to_newest(in_force, codes)
    and (every at, earlier in tables {
      if at < index { have_codes(earlier.opened, earlier.year, codes) }
    })
    and (every code in codes { is_unbroken(code, tables) })
    and every id, code in codes {
      in_force.get(code.number) == id or closes(tables, code.number, code.years.last + 1)
    }
}

spec fn points_to_newest(in_force: Map<Text, Size>, codes: [Code]) -> Bool {
  every number, at in in_force {
    at < codes.size
      and codes[at].number == number
      and every later in at + 1..codes.size { codes[later].number != number }
  }
}

// The codes in force reach as far as this year, and the others end before it.
spec fn are_up_to(codes: [Code], in_force: Map<Text, Size>, year: Int) -> Bool {
  every id, code in codes {
    if in_force.get(code.number) == id { code.years.last == year } else { code.years.last < year }
  }
}
