// Late figures, which --late counts.
import server/scenarios { CommandResult, run_command }
import ../main { with_tool }
import ./helpers { printed, run_series, short_tables, split_cells, stopped, usual_families }

const stragglers = """
  year,code,value
  2020,0901,10
  2020,4407,100
  2020,8521,7
  2021,4408,60
  2021,4409,45
  2021,4407,2.5
  2021,8517,30
  2021,8521,1
  2021,4407,0.5
  2022,4408,70
  2022,8517,33
  """

fn counted(count: Str, text: Str) -> CommandResult {
  CommandResult { ..printed(text), stderr: "code-families: counted {count}\n" }
}

test "--late counts a figure in its own year, in the family of the closed code" with scenarios {
  with_tool(() => {
    expect run_series(stragglers, "--late") == counted(
      "3 late figures",
      """
        family   2020   2021   2022
        F1       10.0    0.0    0.0
        F2      100.0  108.0   70.0
        F3        7.0   31.0   33.0
        F4          -      -    0.0
        F5        0.0      -      -
        total   117.0  139.0  103.0

        {usual_families}
        """,
    )
    expect run_command("families changes") == printed(usual_families)
    expect run_series(stragglers) == stopped(1, """
      extract:7: the tables have no code 4407 in 2021
      extract:9: the tables have no code 8521 in 2021
      """)
  })
}

test "a late figure fills a cell that would be blank, even with 0" with scenarios {
  amount = each(2, 0)
  with_tool(() => {
    extract = "year,code,value\n2020,9101,8\n2021,9101,{amount}\n2022,0901,4"
    expect run_series(extract, "--late") == counted(
      "1 late figure",
      """
        family  2020  2021  2022
        F1         0     0     4
        F2         0     0     0
        F3         0     0     0
        F4         -     -     0
        F5         8     {amount}     -
        total      8     {amount}     4

        {usual_families}
        """,
    )
  })
}

test "a late figure is counted in its own group, and only if its row is kept" with scenarios {
  extract = """
    year,partner,code,value
    2020,DE,4407,100
    2020,CN,9101,8
    2020,DE,9101,5
    2021,CN,4407,3
    2021,DE,4409,90
    2021,CN,9101,2
    2021,World,4407,3
    2022,CN,0901,4
    """
  with_tool(() => {
    options = "--late --by partner --without partner=World --csv"
    expect run_series(extract, options) == counted(
      "2 late figures",
      """
        partner,family,2020,2021,2022,codes,changes
        CN,F1,0,0,4,0901(2020-2022),
        CN,F2,0,3,0,{split_cells}
        CN,F5,8,2,,9101(2020),
        DE,F2,100,90,,{split_cells}
        DE,F5,5,,,9101(2020),
        """,
    )
  })
}

test "a figure outside the chosen years is never late" with scenarios {
  with_tool(() => {
    expect run_series(stragglers, "--late --to 2020 --csv") == printed("""
      family,2020,codes,changes
      F1,10.0,0901(2020-2022),
      F2,100.0,4407(2020),
      F3,0.0,8517(2020-2022),
      F4,7.0,8521(2020),
      F5,0.0,9101(2020),
      """)
  })
}

test "late rows are counted one by one, in plain digits, whichever column is summed"
    with scenarios {
  extract = "year,code,kg\n2020,0901,1\n{"2021,9101,0.5\n2021,9101,-0.25\n".repeat(600)}"
  with_tool(() => {
    ran = run_series(extract, "--late --value kg --csv")
    expect ran.stdout.ends_with("\nF4,0.00,150.00,9101(2020),\n")
    expect ran.exit_code == 0 and ran.stderr == "code-families: counted 1200 late figures\n"
  })
}

test "a number that its table closes and opens again isn't late" with scenarios {
  reuse = "year 2020\nopen 1\nyear 2021\nclose 1\nopen 1 2"
  extract = "year,code,value\n2020,1,5\n2021,1,70"
  with_tool(() => {
    expect run_series(extract, "--late --csv", "{reuse}\n1 -> 2") == printed("""
      family,2020,2021,codes,changes
      F1,5,0,1(2020) 2(2021),"2021 renumbering, line 6: 1 -> 2"
      F2,,70,1(2021),
      """)
    expect run_series(extract, "--late --csv", "{reuse}\n1 -> 1 2") == printed("""
      family,2020,2021,codes,changes
      F1,5,70,1(2020) 1(2021) 2(2021),"2021 split, line 6: 1 -> 1 2"
      """)
  })
}

test "--late refuses a figure that's two years late, early or under no code" with scenarios {
  (rows, message) = each(
    ("2021,4408,60\n2022,4407,1", "extract:4: the tables have no code 4407 in 2022"),
    ("2020,4408,1\n2021,4408,60", "extract:3: the tables have no code 4408 in 2020"),
    ("2021,4407,1\n2021,7777,1", "extract:4: the tables have no code 7777 in 2021"),
  )
  with_tool(() => {
    expect run_series("year,code,value\n2020,4407,100\n{rows}", "--late") == stopped(1, message)
  })
}

test "a late figure in the first chosen year has no family, and is refused" with scenarios {
  number = each("4407", "8521", "9101")
  extract = "year,flow,code,value\n2021,in,{number},2\n2022,in,0901,4"
  with_tool(() => {
    expect run_series(extract, "--late {each("", "--from 2021", "--by flow --csv")}") == stopped(
      1,
      "extract:2: the tables have no code {number} in 2021, and the one that closed has no family in 2021-2022: set --from 2020",
    )
    expect run_series(extract, "--late --from 2020").stdout.contains("total      -     2     4\n")
  })
}

test "a late figure in the first year is refused, even if its new codes have figures"
    with scenarios {
  with_tool(() => {
    expect run_series(
      "year,code,value\n2021,4408,60\n2021,4407,2\n2022,4408,70",
      "--late",
      short_tables,
    )
      == stopped(
        1,
        "extract:3: the tables have no code 4407 in 2021, and the one that closed has no family in 2021-2022: set --from 2020",
      )
  })
}
