pub type Year = Int where 1000 <= it <= 9999

// Reads a year of exactly four digits.
pub fn parse(text: Str) -> Year? {
  if text.size != 4 { return none }
  Year.of(try text.parse_digits(10))
}

// A run of years, including both ends.
pub data Span { first: Year, last: Year } where first <= last

pub fn Span.has(self, year: Int) -> Bool { @first <= year <= @last }

pub fn Span.including(self, year: Year) -> Span {
  Span { first: min(@first, year), last: max(@last, year) }
}

pub fn Span.overlaps(self, other: Span) -> Bool { @first <= other.last and other.first <= @last }

// A table takes effect as its year begins, so the first year's table is already in the past.
pub fn Span.crosses_into(self, year: Int) -> Bool { @first < year <= @last }

pub Span is Shown {
  fn text(self) -> Text {
    if @first == @last { "{@first}" } else { "{@first}-{@last}" }
  }
}
