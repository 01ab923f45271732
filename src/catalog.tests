fn catalog_of(text: Str) -> Catalog { Catalog.new(tables.parse(text)) }

test "a number has a code for each time it's opened" {
  catalog = catalog_of("""
    year 2020
    open 2 1
    year 2021
    open 1
    close 1 2
    year 2022
    open 2
    """)
  expect catalog.codes.map(code => "{code}") == ["1(2020)", "1(2021-2022)", "2(2020)", "2(2022)"]
  expect catalog.find("1", 2020) == 0 and catalog.find("1", 2021) == 1
  expect catalog.find("2", 2022) == 3
  expect catalog.find("2", each(2019, 2021, 2023)) is none
}

test "a closed code is found only in the year that it closed, and not if its number is reused" {
  catalog = catalog_of("""
    year 2020
    open 1 2 3
    year 2021
    close 1 2
    open 1
    year 2022
    close 1
    year 2023
    """)
  expect catalog.codes.map(code => "{code}") == ["1(2020)", "1(2021)", "2(2020)", "3(2020-2023)"]
  expect catalog.find_closed("2", 2021) == 2 and catalog.find_closed("1", 2022) == 1
  expect catalog.find_closed("1", each(2020, 2021, 2023)) is none
  expect catalog.find_closed("2", each(2020, 2022)) is none
  expect catalog.find_closed(each("3", "4"), each(2020, 2021, 2023)) is none
}

test "a prefix finds the codes of one year, and a number only itself" {
  catalog = catalog_of("year 2020\nopen 01 1 10 11 2\nyear 2021\nclose 10")
  expect catalog.under("1", 2020) == [1, 2, 3]
  expect catalog.under("", 2021) == [0, 1, 3, 4]
  expect catalog.under("3", 2020).is_empty()
  expect catalog.find("0", 2020) is none
}

test "only an open code can close, and only a free number can open" {
  expect catalog_of("year 2020\nopen 1\nclose 1") fails Mistake {
    line: 3,
    message: "1 isn't open, so it can't close",
  }

  expect catalog_of("year 2020\nopen 1\nyear 2021\nopen 1") fails Mistake {
    line: 4,
    message: "1 is already open",
  }
}
