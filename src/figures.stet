// Turns kept rows into figures, and brings them all to the same decimal places.
import big { Integer }
import ./decimals { add_zeros, is_worth, parse_value, places_of }
import ./mistake { Mistake }
import ./rows { Row }
import ./tables { Number }
import ./years { Year }

// `units` counts in the last of the Trade's decimal places, so with two places 150 is 1.50.
// `group` has the row's cells in the `--by` columns.
pub data Figure { line: Int, year: Year, number: Number, units: Integer, group: List<Text> }

// Figures whose units still count in the places that each was written with.
pub type WrittenFigures {
  figures: List<Figure> = [],
  places: List<Size> = [],
  pub readonly rows: ProofOnly<List<Row>> = proof_only([]),
}
  claim @figures.size == @rows.size
    and @places.size == @rows.size
    and every at, figure in @figures {
      @places[at] == places_of(@rows[at].value) and is_read_from(figure, @places[at], @rows[at])
    }

pub fn WrittenFigures.new() -> WrittenFigures { WrittenFigures {} }

pub fn WrittenFigures.add(edit self, take row: Row, year: Year) {
  proved require year == value_of_digits(row.year, 10)

  claim @rows == if succeeds { old @rows + [old row] } else { old @rows }

  spec with_row = @rows + [row]
  Row { line, code, value, group, .. } = take row
  number = Number.of(code) else fail Mistake { line, message: "`{code}` isn't a code" }
  (units, places) = parse_value(value)
    else fail Mistake { line, message: "`{value}` isn't a value, such as 1200 or -3.50" }
  @figures.push(Figure { line, year, number, units, group })
  @places.push(places)
  @rows = proof_only(with_row)
}

// Returns the figures in the most places that any was written with, and how many that is. Returns
// none if there are no figures.
pub fn WrittenFigures.rescale(take self) -> (List<Figure>, Size)? {
  claim (result is none) == @rows.is_empty()
  claim if result is some((figures, places)) { are_read_from(figures, places, @rows) }

  WrittenFigures { figures: unscaled, places, rows } = take self
  most = try places.max()
  var figures = unscaled
  for at, edit figure in figures {
    invariant every id, each in figures {
      is_read_from(each, if id < at { most } else { places[id] }, rows[id])
    }

    add_zeros(edit figure.units, most - places[at])
    proof power_of_sum(10, places[at] - places_of(rows[at].value), most - places[at])
  }

  (figures, most)
}

// Each row is one figure, which is worth exactly what was written, and some row needs every place.
pub spec fn are_read_from(figures: [Figure], places: Int, rows: [Row]) -> Bool {
  figures.size == rows.size
    and (every at, figure in figures { is_read_from(figure, places, rows[at]) })
    and any row in rows { places_of(row.value) == places }
}

spec fn is_read_from(figure: Figure, places: Int, row: Row) -> Bool {
  figure.year == value_of_digits(row.year, 10)
    and figure.number == row.code
    and figure.group == row.group
    and is_worth(row.value, figure.units.value(), places)
}
