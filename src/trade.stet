// Reads annual trade figures from CSV, exactly and at any size.
import big { Integer }
import csv
import ./mistake { Mistake }
import ./tables { Number }
import ./years { Span, Year }

// `units` counts in the last of the Trade's decimal places, so with two places 150 is 1.50.
pub data Figure { line: Int, year: Year, number: Number, units: Integer }

pub data Trade {
  figures: List<Figure>,
  years: Span,
  places: Size,  // the most decimal places that any figure was written with
}

data Row { year: Text, code: Text, value: Text }
Row is csv.Csv

pub fn parse(text: Str) -> Trade {
  var figures = List<Figure>(), written_places = List<Size>()
  each_row(text, (line, row) => {
    year = years.parse(row.year) else fail Mistake { line, message: "`{row.year}` isn't a year" }
    number = Number.of(row.code) else fail Mistake { line, message: "`{row.code}` isn't a code" }
    (units, own_places) = parse_value(row.value)
      else fail Mistake { line, message: "`{row.value}` isn't a value, such as 1200 or -3.50" }
    figures.push(Figure { line, year, number, units })
    written_places.push(own_places)
  })

  places = written_places.max() else fail Mistake { line: 1, message: "there are no figures" }
  var span = Span { first: figures[0].year, last: figures[0].year }
  for at, edit figure in figures {
    for _ in written_places[at]..places { figure.units = figure.units.mul_int(10) }
    span = Span { first: min(span.first, figure.year), last: max(span.last, figure.year) }
  }

  Trade { figures, years: span, places }
}

fn each_row(text: Str, handle: fn(Int, Row) fails Mistake) {
  {
    var reader = csv.named_reader(text, ',')
    reader.rename_columns(name => name.trim().lower_ascii())
    while reader.next() {
      handle(reader.line, reader.decode<Row>(csv.RecordOptions { trim_cells: true }))
    }
  } catch e {
    fail match e {
      Mistake(mistake) => mistake
      csv.ParseError(error) => Mistake { line: error.line, message: "{error.kind.message()}" }
      csv.RecordError(error) => Mistake {
        line: error.line,
        message: "{error.column}: {error.message}",
      }
    }
  }
}

// Returns a decimal's digits as a whole number, and how many of them followed the point.
fn parse_value(text: Str) -> (Integer, Size)? {
  (whole, after_point) = text.cut('.')
  fraction = after_point else ""
  if not fraction.bytes.all(byte => byte.is_digit()) { return none }
  (try Integer.parse_decimal(whole + fraction, max_digits: text.size), fraction.size)
}

// Writes a number of units as a decimal.
pub fn value_text(units: Integer, places: Size) -> Text {
  var text = units.abs().decimal().pad_start(places + 1, '0')
  if places > 0 { text.insert(text.size - places, ".") }
  if units.negative { "-{text}" } else { text }
}
