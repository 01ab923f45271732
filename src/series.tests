import ./history
import ./mistake { BadFile, Mistake }
import ./refusals { Request }
import ./years { Span }

// 1 splits into 2 and 3 in 2021, and its number is reused in 2022.
const split_and_reuse =
  "year 2020\nopen 1\nyear 2021\nclose 1\nopen 2 3\n1 -> 2 3\nyear 2022\nopen 1"

fn series_of(rows: Str, years: Span = Span { first: 2020, last: 2022 }) -> List<Text> {
  text = "year,code,value {rows}".replace(" ", "\n")
  request = Request { from: years.first, to: years.last }
  made = refusals.checked_breakdown(history.read(split_and_reuse), request, "extract", text)
  made.groups[0].columns.map(column => {
    amounts = List.filled_by(
      made.finder.families.count,
      id => column.by_family.get(id) else Integer.from_int(0),
    )
    "{amounts} = {column.total}"
  })
}

test "a split's parts are added up, and a reused number's trade is kept apart" {
  expect series_of("2022,1,100 2020,1,5 2021,2,2 2021,3,4 2022,3,7")
    == ["[5, 0] = 5", "[6, 0] = 6", "[7, 100] = 107"]
}

test "rows for the same code add up, past 64 bits and below zero" {
  largest = Int.max_value()
  expect series_of("2020,1,{largest} 2020,1,{largest} 2021,2,1 2021,2,-3")
    == ["[18446744073709551614, 0] = 18446744073709551614", "[-2, 0] = -2", "[0, 0] = 0"]
}

test "a figure for a code that's not in force is refused, if its year is chosen" {
  expect series_of("2020,1,5 2021,1,5") fails BadFile {
    name: "extract",
    mistakes: [Mistake { line: 3, message: "the tables have no code 1 in 2021" }],
  }

  expect series_of("2020,1,5 2021,1,5", Span { first: 2020, last: 2020 }) == ["[5] = 5"]
}
