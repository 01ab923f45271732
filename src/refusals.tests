import csv
import decimal
import random
import ./sales { Sale, breakdown_of, family_by_hand, members_of, random_late_sales, random_sales }
import ./samples { SampleYear }

test "conditions on `code` give all of a family's trade, or none" (seed: u64, first: SampleYear) {
  var rng = random.new(seed)
  tables = samples.random_tables(seed, _ => {})
  sales = random_late_sales(seed, tables) + random_sales(seed, tables)
  if sales.is_empty() { return }

  read = history.read(tables)
  span = Span { first, last: 2024 }
  members = members_of(read, span)
  (allows_late, is_wanted) = (each(true, false), each(true, false))
  named = List.filled_by(1 + rng.below(3), _ => sales[rng.below(sales.size)].number[..])

  // Another condition leaves out some rows, among them all that would be refused if they were kept.
  var extract = "year,code,value,flow,c0\n2019,TOTAL,n/a,out,\n2019,9,0.01,in,"
  var kept = List<Sale>(), left_out_by_code = List<Sale>()
  for sale in sales {
    is_chosen = named.has(sale.number) == is_wanted
    has_family = family_by_hand(sale, members, span, allows_late) is not none
    is_in = rng.below(4) > 0 and (has_family or not is_chosen or not span.has(sale.year))
    flow = if is_in { "in" } else { "out" }
    extract.add("\n{sale.year},{sale.number},{decimal.text(sale.cents, 2)},{flow},{rng.below(3)}")
    if is_in and is_chosen { kept.push(sale) } else if is_in { left_out_by_code.push(sale) }
  }

  on_code = named.map(number => "code={number}")
  wanted = if is_wanted { on_code + ["code=9"] } else { [] }
  unwanted = if is_wanted { ["flow=out"] } else { on_code + ["flow=out"] }
  by: List<Text> = if rng.below(2) == 0 { ["c0"] } else { [] }
  query = Query.new(wanted, unwanted, "value", by)
  traded_families = kept.filter_map(sale => family_by_hand(sale, members, span, allows_late))
  for sale in left_out_by_code {
    family = family_by_hand(sale, members, span, allows_late) else continue
    if not traded_families.has(family) { continue }
    message = "the conditions on `code` keep only part of F{family + 1} for {span}: they leave out {sale.number} in {sale.year}"
    expect breakdown_of(read, span, extract, query, allows_late) fails BadOptions { message }
    return
  }

  // A family with a figure then has the amounts that it has with no condition on `code`.
  counted = (kept + left_out_by_code).filter(
    sale => family_by_hand(sale, members, span, allows_late) is not none
  )
  rows =
    csv.rows(report.series_csv(read, breakdown_of(read, span, extract, query, allows_late)), ',')
  for family in traded_families {
    codes = members[family].words().list()
    for year in span.first..=span.last {
      cells = rows
        .filter(row => row[by.size] == "F{family + 1}")
        .map(row => row[by.size + 1 + year - span.first].replace(".", ""))
      expect cells.filter_map(cell => cell.to_int()).sum()
        == counted
          .filter(sale => sale.year == year and codes.has(sale.code))
          .sum(sale => sale.cents)
    }
  }
}
