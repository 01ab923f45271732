pub type Year = Int where 1000 <= it <= 9999

// Reads a year of exactly four digits.
pub fn parse(text: Str) -> Year? {
  if text.size != 4 { return none }
  Year.of(try text.parse_digits(10))
}
