// Which refusal is reported, when a run has several faults.
import server/scenarios { run_command }
import ../main { with_tool }
import ./helpers { second_spelling, part_of, run_series, short_tables, stopped, subtotals }

test "options that make no sense are refused before any file is read" with scenarios {
  (options, message) = each(
    ("--where flow", "--where takes NAME=TEXT, but `flow` has no `=`"),
    ("--without ''", "--without takes NAME=TEXT, but `` has no `=`"),
    ("--where YEAR=2020", "--where can't name `year`: set --from and --to"),
    ("--without 'year =2020'", "--without can't name `year`: set --from and --to"),
    ("--by year", "--by can't name `year`"),
    ("--by code", "--by can't name `code`"),
    ("--by VALUE", "--by can't name `value`, which is added up"),
    ("--by kg --value ' KG'", "--by can't name `kg`, which is added up"),
    ("--by flow --by partner --by 'Flow '", "--by names `flow` twice"),
    ("--value Year", "--value can't name `year`"),
    ("--value ' code'", "--value can't name `code`"),
    ("--value kg --value tons", "--value can only be given once"),
    ("--value=kg --csv --value=kg", "--value can only be given once"),
  )
  with_tool(() => {
    expect run_command("series missing missing {options}") == stopped(2, message)
  })
}

test "the other refusals come before a second spelling" with scenarios {
  (row, options, refusal) = each(
    ("2021,DE,44o8,1", "", stopped(1, "extract:6: `44o8` isn't a code")),
    ("2021,DE,7777,1", "", stopped(1, "extract:6: the tables have no code 7777 in 2021")),
    ("", "--without partner=de", stopped(2, "no row matches `partner=de`")),
    ("", "--where partner=World", stopped(2, "the conditions together keep no row")),
    ("", "--from 2022", stopped(2, "there are no years from 2022 to 2021")),
  )
  with_tool(() => {
    expect run_series("{subtotals}\n{row}", "--without partner=World {options}") == refusal
  })
}

test "a refused code is reported before part of a family" with scenarios {
  with_tool(() => {
    expect run_series(
      "year,code,value\n2020,4407,1\n2021,4408,2\n2021,7777,3",
      "--without code=4407",
    ) == stopped(1, "extract:4: the tables have no code 7777 in 2021")
  })
}

test "a second spelling comes before part of a family, and that before a repeated heading"
    with scenarios {
  extract = """
    year,family,code,value
    2020,wood,4407,100
    2020,All,4407,100
    2021,wood,4408,60
    2021,wood,4409,45
    2021,ALL,4408,60
    """
  options = "--without family=All --without code=4409 --by family --csv"
  with_tool(() => {
    expect run_series(extract, options, short_tables) == second_spelling(6, "ALL", "family=All")
    expect run_series(extract, "{options} --without family=ALL", short_tables)
      == part_of("F2", "2020-2021", "4409 in 2021")
  })
}

test "a mistake in the file is reported before a repeated heading" with scenarios {
  with_tool(() => {
    expect run_series(subtotals, "--by codes --csv")
      == stopped(1, "extract:1: no column is named `codes`")
    expect run_series("year,code,value,codes\n2020,7777,1,a", "--by codes --csv")
      == stopped(1, "extract:2: the tables have no code 7777 in 2020")
  })
}
