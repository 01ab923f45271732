import big { Integer }
import random
import ./decimals { value_text }
import ./history
import ./mistake { BadFile, BadOptions, Mistake }
import ./query { Query }
import ./refusals { Request }
import ./years { Span, Year }

fn parse(text: Str, query: Query = Query {}) -> Trade {
  (extract, written) = Extract.read(text, query)
  Trade.of(extract, written) else panic("no row is kept")
}

fn values(cells: [Text]) -> List<Text> {
  trade = parse("year,code,value\n" + cells.map(cell => "2020,1,{cell}\n").join(""))
  trade.figures.map(figure => value_text(figure.units, trade.places))
}

// Why a series is refused, with the line if it's a mistake in the file.
fn refusal(text: Str, query: Query = Query {}) -> Text {
  known = history.read("year 2020\nopen 1")
  _ = refusals.checked_breakdown(known, Request { query }, "extract", text) catch e {
    return match e {
      BadFile(bad) => bad.mistakes.map(each => "{each.line}: {each.message}").join("\n")
      BadOptions(bad) => bad.message
    }
  }

  "accepted"
}

test "values are brought to the same places, and never rounded" {
  expect values(["12", "-0.005", ".5", "-0"]) == ["12.000", "-0.005", "0.500", "0.000"]
  expect values(["9".repeat(60)]) == ["9".repeat(60)]
}

test "every row is kept, even a zero or a repeat" (drawn: List<(Year, u8, i8)>) {
  once = drawn.map(((year, code, value)) => "{year},{code},{value}")
  rows = once + ["2020,1,0"] + once
  figures = parse("year,code,value\n{rows.join("\n")}").figures
  expect figures.map(figure => "{figure.year},{figure.number},{figure.units}") == rows
}

test "columns are found by name, and rows may come in any order" {
  trade =
    parse("\u{feff}Partner, Value ,CODE,Year\r\n\"Korea, Rep.\", 7 ,01,2022\r\nPeru,1,01,2019\r\n")
  expect trade.figures[0]
    == Figure { line: 2, year: 2022, number: "01", units: Integer.from_int(7), group: [] }
  expect trade.extract.years == Span { first: 2019, last: 2022 }
}

// A column of a file with two rows, with each cell as it's written.
data Written { name: Text, cells: List<Text> }

const needed: List<Written> = [
  Written { name: "year", cells: ["2021", "2020"] },
  Written { name: "code", cells: ["01", "2"] },
  Written { name: "value", cells: ["1.5", "-7"] },
]

const other_names: List<Text> = ["", " ", "flag", "Flag", " flag", "values", "code 2", `"a, b"`]
const other_cells: List<Text> = ["", "2019", "3", "0.125", "n/a", `"1,2"`, `"3"""`]

fn file_of(columns: [Written]) -> Text {
  rows = [0, 1].map(row => columns.map(column => column.cells[row]).join(","))
  "{columns.map(column => column.name).join(",")}\n{rows.join("\n")}"
}

// Shuffles some columns together with up to five that mean nothing to the program.
fn among_others(seed: u64, take columns: List<Written>) -> List<Written> {
  var rng = random.new(seed)
  for _ in 0..rng.below(6) {
    cells = [0, 1].map(_ => other_cells[rng.below(other_cells.size)])
    columns.push(Written { name: other_names[rng.below(other_names.size)], cells })
  }

  rng.shuffle(edit columns)
  columns
}

test "other columns change nothing, whatever their names and cells" (seed: u64) {
  found = parse(file_of(among_others(seed, needed)))
  plain = parse(file_of(needed))
  expect found.figures == plain.figures and found.places == plain.places
}

test "a needed column is never guessed, if it's missing or there twice" (seed: u64) {
  for column in needed {
    missing = needed.filter(other => other != column)
    expect parse(file_of(among_others(seed, missing))) fails Mistake { line: 1, .. }
    for name in [copy column.name, " {column.name.upper_ascii()} "] {
      twice = needed + [Written { ..column, name }]
      expect parse(file_of(among_others(seed, twice))) fails Mistake { line: 1, .. }
    }
  }
}

test "a value that isn't a plain decimal is refused" {
  value = each("", ".", "-", ".-5", "1e3", "1.2.3", "1,200", "1_0", "n/a")
  expect refusal("year,code,value\n2020,1,\"{value}\"")
    == "2: `{value}` isn't a value, such as 1200 or -3.50"
}

test "a malformed file is refused" {
  expect refusal(each("", "year,code,value\n")) == "1: there are no figures"
  expect refusal("year,code,value\n20,1,1") == "2: `20` isn't a year"
  expect refusal("year,code,value\n2020,TOTAL,1") == "2: `TOTAL` isn't a code"
  expect refusal("year,code,value\n{each("2020,1,1,200", "2020,1")}")
    == "2: a row has a different number of cells than the header"
  expect refusal("year,code\n2020,1") == "1: no column is named `value`"
  expect refusal("\nyear,code,value,Value\n2020,1,1,2") == "2: two columns are named `value`"
}

const notes = """
  year,code,value,País,note
  2020,1,1,DE,a=b
  2020,1,2," DE\t",
  2020,1,3,de,a
  2021,2,4,CN," "
  """

fn kept_values(wanted: [Text], unwanted: [Text] = []) -> List<Text> {
  parse(notes, Query.new(wanted, unwanted)).figures.map(figure => "{figure.units}")
}

test "a cell has to be just the text, but for spaces and tabs around either" {
  expect kept_values([each("país=DE", " PAÍS =\tDE ")]) == ["1", "2"]
  expect kept_values(["note=a=b"]) == ["1"]
  expect kept_values(["note="]) == ["2", "4"]
  expect kept_values(["value=3"], ["code=2"]) == ["3"]
  slip = each("país=D", "país=DE\n", "value=3.0", "code=01")
  expect refusal(notes, Query.new([slip])) == "no row matches `{slip}`"
}

test "conditions on a column are alternatives, each column has to match, and --without wins" {
  expect kept_values(["país=DE", "note=", "País=CN"]) == ["2", "4"]
  expect kept_values(["país=DE", "país=CN"], ["país=CN", "note=a=b"]) == ["2"]
  expect refusal(notes, Query.new(["país=DE"], ["país=DE"]))
    == "the conditions together keep no row"
}

test "a row that's left out still needs its cells and a year" {
  query = Query.new(unwanted: ["code=TOTAL"])
  expect parse("year,code,value\n2020,1,1\nAll,TOTAL,1", query) fails Mistake {
    line: 3,
    message: "`All` isn't a year",
  }

  expect parse("year,code,value\n2020,1,1\n2020,TOTAL", query) fails Mistake { line: 3, .. }
}

test "no condition matches a file with no rows" {
  query = Query.new(["code=1"])
  expect refusal("year,code,value", query) == "no row matches `code=1`"
  expect refusal("", query) == "1: there are no figures"
}
