test "a printed value reads back" (units: Int, places: u8) {
  exact = Integer.from_int(units)
  expect parse_value(value_text(exact, places)) == (exact, Size(places))
}
