// Conditions on `code` keep all of a family's trade, or none.
import server/scenarios { run_command }
import ../main { with_tool }
import ./helpers { merger_cells, part_of, printed, run_series, split_cells }

test "conditions on `code` can't keep just part of a family" with scenarios {
  extract = """
    year,flow,code,value
    2020,import,4407,100
    2020,import,0901,3
    2020,import,TOTAL,103
    2021,import,4408,60
    2021,import,4409,45
    2021,export,4407,2
    2022,import,4408,70
    """
  with_tool(() => {
    expect run_command("series tables trade --where code=440710 --where code=440711")
      == part_of("F2", "2020-2023", "440719 in 2022")
    expect run_series(extract, "--where flow=import --where code=4407 --where code=4408")
      == part_of("F2", "2020-2022", "4409 in 2021")
  })
}

test "a family is whole without the rows that other conditions or the years leave out"
    with scenarios {
  extract = """
    year,flow,code,value
    2020,import,4407,100
    2020,import,0901,3
    2020,import,TOTAL,103
    2021,import,4408,60
    2021,export,4409,45
    2022,import,4409,70
    """
  options = "--where flow=import --where code=4407 --where code=4408 --to 2021 --csv"
  with_tool(() => {
    expect run_series(extract, options) == printed("""
      family,2020,2021,codes,changes
      F1,0,0,0901(2020-2022),
      F2,100,60,{split_cells}
      F3,0,0,{merger_cells}
      F4,0,,9101(2020),
      """)
  })
}

test "a row that's left out belongs to a family only if it could be counted" with scenarios {
  extract = "year,code,value\n2020,0901,1\n2021,4408,2"
  with_tool(() => {
    expect run_series("{extract}\n2020,4407,0", "--without code=4407")
      == part_of("F2", "2020-2021", "4407 in 2020")
    expect run_series("{extract}\n2021,4407,n/a", "--without code=4407 --late")
      == part_of("F2", "2020-2021", "4407 in 2021")
    (year, options) = each((2021, ""), (2021, "--late --from 2021"), (2022, "--late"))
    expect run_series("{extract}\n{year},4407,1", "--without code=4407 {options}").exit_code == 0
  })
}
