// Draws random trade, and works out by hand what a series should show for it.
import decimal
import random
import ./breakdown { Breakdown }
import ./causes
import ./families { Families }
import ./history { History }
import ./old_reader { OldReader }
import ./query { Query }
import ./refusals { Request }
import ./tables as table_syntax
import ./years { Span }

// A row of trade, under a code as the reports print it, such as `11(2020-2022)`.
pub data Sale { year: Int, code: Text, number: Text, cents: Int, is_known: Bool = true }

// Trades at random under the old reader's codes, in no order, and not at all in one of the years.
pub fn random_sales(seed: u64, tables: Str) -> List<Sale> {
  var rng = random.new(seed), sales = List<Sale>()
  quiet_year = 2020 + rng.below(5)
  for code in OldReader.read(tables).codes {
    for year in code.years.first..=code.years.last {
      if year == quiet_year { continue }
      for _ in 0..rng.below(3) {
        cents = (rng.below(40) - 10) * Int(10).pow(rng.below(3))
        sales.push(Sale { year, code: "{code}", number: code.number, cents })
      }
    }
  }

  rng.shuffle(edit sales)
  sales
}

// Trades at random under the numbers that a table closes and doesn't open again, in its own year.
pub fn random_late_sales(seed: u64, tables: Str) -> List<Sale> {
  var rng = random.new(seed), sales = List<Sale>()
  codes = OldReader.read(tables).codes
  for current in table_syntax.parse(tables) {
    for entry in current.closed {
      if current.opened.any(opened => opened.number == entry.number) { continue }
      code = codes.first_where(
        code => code.number == entry.number and code.years.last == current.year - 1
      ) else panic("a table closes only codes that were in force")
      for _ in 0..rng.below(3) {
        cents = (rng.below(9) - 2) * 25
        sales.push(Sale { year: current.year, code: "{code}", number: code.number, cents })
      }
    }
  }

  sales
}

pub fn breakdown_of(
  read: History,
  span: Span,
  extract: Str,
  query: Query = Query {},
  allows_late: Bool = false,
) -> Breakdown {
  from read

  refusals.checked_breakdown(
    read,
    Request { query, from: span.first, to: span.last, allows_late },
    "extract",
    extract,
  )
}

// Each family's codes, as the reports print them.
pub fn members_of(read: History, span: Span) -> List<Text> {
  causes.explain(read, Families.of(read, span))
    .map(family => { family.members.map(code => "{code}").join(" ") })
}

pub fn years_in(span: Span) -> List<Int> {
  List.filled_by(span.last - span.first + 1, at => span.first + at)
}

// What a reader would work out by hand, from the figures and a family's printed codes.
pub fn cell_by_hand(sales: [Sale], codes: [Str], year: Int) -> Text? {
  of_year = sales.filter(sale => sale.year == year and sale.is_known)
  has_sale = of_year.any(sale => codes.has(sale.code))
  if not has_sale and sales.any(sale => sale.year == year and codes.has(sale.code)) { return none }
  if of_year.is_empty() or not (has_sale or codes.any(code => was_in_force(code, year))) {
    return none
  }

  decimal.text(of_year.sum(sale => if codes.has(sale.code) { sale.cents } else { 0 }), 2)
}

pub fn was_in_force(code: Str, year: Int) -> Bool {
  (first, last) = (code.cut('(').1 else "").trim_suffix(")").cut('-')
  first <= "{year}" and "{year}" <= (last else first)
}

// The position of the family that lists a sale's code, if the sale would be counted.
pub fn family_by_hand(sale: Sale, members: [Text], span: Span, allows_late: Bool) -> Size? {
  if not (span.has(sale.year) and (allows_late or was_in_force(sale.code, sale.year))) {
    return none
  }

  members.find_where(codes => codes.words().has(sale.code))
}
