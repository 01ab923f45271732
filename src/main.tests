// These tests run the real main, and the real Python reader, on a simulated machine.
import csv
import random
import server/scenarios { CommandResult, run_command, write_file }
import ./old_reader { OldReader, Reading }
import ./years { Span }

const example_tables: [u8] = embed "../example/tables.txt"
const example_trade: [u8] = embed "../example/trade.csv"

fn with_tool(scene: fn()) {
  scenarios.run(
    main,
    autostart: false,
    files: [("tables", example_tables), ("trade", example_trade)],
    scene,
  )
}

fn printed(text: Str) -> CommandResult { CommandResult { stdout: "{text}\n" } }

// A run that gives no result, and a line on standard error for each message.
fn stopped(exit_code: u8, messages: Str) -> CommandResult {
  lines = messages.lines().map(message => "code-families: {message}\n")
  CommandResult { exit_code, stderr: lines.join("") }
}

// 4407 splits, 8521 merges and is later reused, and 9101 closes with no link.
const usual_tables = """
  year 2020
  open 0901 4407 8517 8521 9101
  year 2021
  close 4407 8521 9101
  open 4408 4409
  4407 -> 4408 4409
  8521 -> 8517
  year 2022
  open 8521
  """

const usual_families = """
  5 families for 2020-2022
  F1: 0901(2020-2022)
  F2: 4407(2020) 4408(2021-2022) 4409(2021-2022)
    2021 split, line 6: 4407 -> 4408 4409
  F3: 8517(2020-2022) 8521(2020)
    2021 merger, line 7: 8521 -> 8517
  F4: 8521(2022)
  F5: 9101(2020)
  """

const families_to_2021 = """
  4 families for 2020-2021
  F1: 0901(2020-2022)
  F2: 4407(2020) 4408(2021-2022) 4409(2021-2022)
    2021 split, line 6: 4407 -> 4408 4409
  F3: 8517(2020-2022) 8521(2020)
    2021 merger, line 7: 8521 -> 8517
  F4: 9101(2020)
  """

// The last two cells of F2's and F3's rows in CSV.
const split_cells =
  `4407(2020) 4408(2021-2022) 4409(2021-2022),"2021 split, line 6: 4407 -> 4408 4409"`

const merger_cells = `8517(2020-2022) 8521(2020),"2021 merger, line 7: 8521 -> 8517"`

// Just the first two of the usual families.
const short_tables = """
  year 2020
  open 0901 4407
  year 2021
  close 4407
  open 4408 4409
  4407 -> 4408 4409
  year 2022
  """

fn run_series(figures: Str, options: Str = "", tables: Str = usual_tables) -> CommandResult {
  write_file("changes", tables)
  write_file("extract", figures)
  run_command("series changes extract {options}")
}

test "compare counts what the readers agree on, and links lists it" with scenarios {
  with_tool(() => {
    expect run_command("compare tables")
      == printed("Both readers agree on 13 codes and 6 links, for 2020-2023.")
    expect run_command("links tables") == printed("""
      2021, line 11: 851721(2020) -> 844332(2020-2023)
      2022, line 16: 851712(2020-2021) -> 851713(2022-2023)
      2022, line 16: 851712(2020-2021) -> 851714(2022-2023)
      2022, line 17: 440710(2020-2021) -> 440711(2022-2023)
      2022, line 17: 440710(2020-2021) -> 440719(2022-2023)
      2022, line 18: 440799(2020-2021) -> 440798(2022-2023)
      """)
  })
}

test "tables that are wrong or can't be read give no result" with scenarios {
  with_tool(() => {
    write_file("bad", "year 2020\nclose 1")
    expect run_command("links bad") == stopped(1, "bad:2: 1 isn't open, so it can't close")
    expect run_command("links missing") == stopped(2, "missing: no such file or folder")
  })
}

test "a disagreement gives no result" with scenarios {
  command =
    each("compare one", "links one", "families one", "series one few", "series one few --csv")
  with_tool(() => {
    write_file("one", "year 2020\nopen 1")
    write_file("few", "year,code,value\n2020,1,5")
    OldReader.read.answer_next(Reading { codes: [], links: [] })
    expect run_command(command) == CommandResult {
      exit_code: 3,
      stderr: "only the new reader has the code 1(2020)\ncode-families: the old and the new reader disagree\n",
    }
  })
}

const example_families = """
  7 families for 2020-2023
  F1: 090111(2020-2023)
  F2: 440710(2020-2021) 440711(2022-2023) 440719(2022-2023)
    2022 split, line 17: 440710 -> 440711 440719
  F3: 440791(2020-2023)
  F4: 440798(2022-2023) 440799(2020-2021)
    2022 renumbering, line 18: 440799 -> 440798
  F5: 844332(2020-2023) 851721(2020)
    2021 merger, line 11: 851721 -> 844332
  F6: 851712(2020-2021) 851713(2022-2023) 851714(2022-2023)
    2022 split, line 16: 851712 -> 851713 851714
  F7: 851721(2023)
  """

test "families covers all the tables' years, or those that are chosen" with scenarios {
  with_tool(() => {
    expect run_command("families tables") == printed(example_families)
    expect run_command("families tables --from 2021 --to 2021") == printed("""
      6 families for 2021
      F1: 090111(2020-2023)
      F2: 440710(2020-2021)
      F3: 440791(2020-2023)
      F4: 440799(2020-2021)
      F5: 844332(2020-2023)
      F6: 851712(2020-2021)
      """)
  })
}

test "the chosen years have to be in order, and have tables" with scenarios {
  with_tool(() => {
    advice = "since the tables cover 2020-2023: set --from and --to"
    expect run_command("families tables --from 2019")
      == stopped(2, "can't compare 2019-2023, {advice}")
    expect run_command("families tables --to 2024")
      == stopped(2, "can't compare 2020-2024, {advice}")
    expect run_command("families tables --from 2022 --to 2021")
      == stopped(2, "there are no years from 2022 to 2021")
  })
}

test "series prints each family's trade, and then the groupings" with scenarios {
  with_tool(() => {
    expect run_command("series tables trade") == printed("""
      family     2020     2021     2022     2023
      F1       120.50   131.25   150.00   149.75
      F2       300.00   340.00   355.00   365.00
      F3        41.00    44.00     0.00    39.00
      F4        18.00    17.00    19.00    21.00
      F5       225.00   228.00   220.00   205.00
      F6       900.00   960.00  1000.00  1055.00
      F7            -        -        -    88.00
      total   1604.50  1720.25  1744.00  1922.75

      {example_families}
      """)
  })
}

test "series covers the figures' years, and a year with none isn't shown as zero" with scenarios {
  with_tool(() => {
    write_file("one", "year 2019\nopen 1\nyear 2020\nyear 2021\nyear 2022")
    write_file("gap", "year,code,value\n2022,1,7\n2020,1,5")
    expect run_command("series one gap") == printed("""
      family  2020  2021  2022
      F1         5     -     7
      total      5     -     7

      1 family for 2020-2022
      F1: 1(2019-2022)
      """)
  })
}

test "trade that belongs to no family is refused, and never dropped" with scenarios {
  with_tool(() => {
    write_file("fax", "year,code,value\n2020,851721,5\n2022,851721,5")
    expect run_command("series tables fax")
      == stopped(1, "fax:3: the tables have no code 851721 in 2022")
    write_file("far", "year,code,value\n2023,090111,5\n9999,090111,5")
    expect run_command("series tables far") == stopped(
      2,
      "can't compare 2023-9999, since the tables cover 2020-2023: set --from and --to",
    )
    expect run_command("series tables far --to 2023").stdout.contains("total      5\n")
  })
}

test "series prints CSV for the chosen years" with scenarios {
  with_tool(() => {
    write_file("merge", "year 2020\nopen 1 2\nyear 2021\nclose 1 2\nopen 1 3\n1 -> 3\n2 -> 3")
    write_file("few", "year,code,value\n2019,9,1\n2020,1,2\n2020,2,3\n2021,3,6\n2021,1,8")
    expect run_command("series merge few --from 2020 --csv") == printed("""
      family,2020,2021,codes,changes
      F1,5,6,1(2020) 2(2020) 3(2021),"2021 merger, line 6: 1 -> 3; 2021 merger, line 7: 2 -> 3"
      F2,,8,1(2021),
      """)
  })
}

test "wrong options give no result" with scenarios {
  command = each("series tables", "families tables --from 21", "links tables --csv")
  with_tool(() => {
    ran = run_command(command)
    expect ran.exit_code == 2 and ran.stdout == "" and ran.stderr.starts_with("code-families")
  })
}

test "a rule isn't lost in the comment on the line above it" with scenarios {
  with_tool(() => {
    write_file("mixed", "year 2020\nopen 1\nyear 2021\nclose 1\nopen 2 3 # new\r1 -> 2 3\n")
    expect run_command("families mixed")
      == stopped(1, "mixed:5: this comment runs past a line break: end each line with LF or CR LF")
  })
}

test "other columns are ignored, even if two have the same name" with scenarios {
  with_tool(() => {
    write_file("one", "year 2020\nopen 1")
    write_file("flags", "year,code,value,flag,weight,flag\n2020,1,5,e,70,p")
    expect run_command("series one flags --csv") == printed("""
      family,2020,codes,changes
      F1,5,1(2020),
      """)
  })
}

test "--value adds up another column, and `value` is then like any other" with scenarios {
  header = each("year,code,value,Net KG,value", "year,code,flag, net kg ,flag")
  with_tool(() => {
    write_file("one", "year 2020\nopen 1")
    write_file("weights", "{header}\n2020,1,n/a,1.5,0.001\n2020,1,7,2,")
    expect run_command("series one weights --value ' NET kg' --csv") == printed("""
      family,2020,codes,changes
      F1,3.5,1(2020),
      """)
  })
}

test "the summed column has to be there once, and hold values" with scenarios {
  with_tool(() => {
    write_file("odd", "year,code,value,kg,KG,unit\n2020,090111,1,2,3,t")
    expect run_command("series tables odd --value tons")
      == stopped(1, "odd:1: no column is named `tons`")
    expect run_command("series tables odd --value kg")
      == stopped(1, "odd:1: two columns are named `kg`")
    expect run_command("series tables odd --value unit")
      == stopped(1, "odd:2: `t` isn't a value, such as 1200 or -3.50")
  })
}

test "options that make no sense are refused before any file is read" with scenarios {
  (options, message) = each(
    ("--where flow", "--where takes NAME=TEXT, but `flow` has no `=`"),
    ("--without ''", "--without takes NAME=TEXT, but `` has no `=`"),
    ("--where YEAR=2020", "--where can't name `year`: set --from and --to"),
    ("--without 'year =2020'", "--without can't name `year`: set --from and --to"),
    ("--by year", "--by can't name `year`"),
    ("--by code", "--by can't name `code`"),
    ("--by VALUE", "--by can't name `value`, which is added up"),
    ("--by kg --value ' KG'", "--by can't name `kg`, which is added up"),
    ("--by flow --by partner --by 'Flow '", "--by names `flow` twice"),
    ("--value Year", "--value can't name `year`"),
    ("--value ' code'", "--value can't name `code`"),
    ("--value kg --value tons", "--value can only be given once"),
    ("--value=kg --csv --value=kg", "--value can only be given once"),
  )
  with_tool(() => {
    expect run_command("series missing missing {options}") == stopped(2, message)
  })
}

const flows = """
  year,flow,partner,code,value
  2020,import,DE,4407,100
  2020,import,CN,4407,50.5
  2020,import,CN,8521,7
  2020,export,DE,0901,3
  2021,import,DE,4408,60
  2021,import,CN,4409,45
  2021,import,CN,8517,9
  2021,export,DE,4408,0
  2022,import,CN,8521,20
  2022,import,DE,0901,-2
  """

test "rows that are left out reach no total, but count toward the years" with scenarios {
  extract = """
    year,flow,partner,code,value
    2020,import,DE,4407,100
    2020,import,CN,4407,50
    2020,import,PE,4407,1
    2020,import,World,4407,151
    2020,import,DE,TOTAL,100.000
    2020,export,DE,9999,n/a
    2021,import,DE,4408,60
    2021,import,CN,8517,9
    2022,export,DE,0901,4
    """
  wanted = "--where flow=import --where partner=DE --where partner=CN --where partner=World"
  with_tool(() => {
    expect run_series(extract, "{wanted} --without partner=World --without code=TOTAL")
      == printed("""
        family  2020  2021  2022
        F1         0     0     -
        F2       150    60     -
        F3         0     9     -
        F4         -     -     -
        F5         0     -     -
        total    150    69     -

        {usual_families}
        """)
  })
}

test "conditions that match nothing, alone or together, are refused" with scenarios {
  with_tool(() => {
    expect run_series(flows, "--without partner=germany")
      == stopped(2, "no row matches `partner=germany`")
    expect run_series(flows, "--where partner=DE --where 'Partner = de'")
      == stopped(2, "no row matches `Partner = de`")
    expect run_series(flows, "--where flow=export --where partner=CN")
      == stopped(2, "the conditions together keep no row")
    expect run_series(flows, "--where reporter=DE")
      == stopped(1, "extract:1: no column is named `reporter`")
  })
}

test "each group lists the families that it has a figure for, and its total" with scenarios {
  with_tool(() => {
    expect run_series(flows, "--by flow") == printed("""
      flow    family   2020   2021  2022
      export  F1        3.0    0.0     -
      export  F2        0.0    0.0     -
      export  total     3.0    0.0     -
      import  F1        0.0    0.0  -2.0
      import  F2      150.5  105.0   0.0
      import  F3        7.0    9.0   0.0
      import  F4          -      -  20.0
      import  total   157.5  114.0  18.0

      {usual_families}
      """)
  })
}

test "CSV has the groups in order, and none whose figures are all in other years" with scenarios {
  extract = """
    Year, Flow ,PARTNER,Code,Value
    2020,import,"Korea, Rep.",4407,10
    2021,import,"Korea, Rep.",4408,4
    2021,import,"Korea, Rep.",4409,8
    2020,import, DE ,0901,1
    2021,import,DE,0901,2
    2021,export,DE,8517,5
    2020,export,,8521,6
    2021,import,de,0901,30
    2022,import,PE,8521,0.25
    """
  with_tool(() => {
    expect run_series(extract, "--by partner --by FLOW --to 2021 --csv") == printed("""
      partner,flow,family,2020,2021,codes,changes
      ,export,F3,6.00,,{merger_cells}
      DE,export,F3,,5.00,{merger_cells}
      DE,import,F1,1.00,2.00,0901(2020-2022),
      "Korea, Rep.",import,F2,10.00,12.00,{split_cells}
      de,import,F1,,30.00,0901(2020-2022),
      """)
  })
}

test "the options work together, and an empty cell is a group too" with scenarios {
  extract = """
    year,partner,code,value,Net kg
    2020,DE,4407,n/a,1.5
    2020,,4407,12,2
    2020,DE,0901,8,
    2021,DE,4408,9,0.25
    2021,DE,4409,,1
    2021,Åland,8517,3,4
    """
  with_tool(() => {
    expect run_series(extract, "--value 'net kg' --without 'net kg=' --by partner") == printed("""
      partner  family  2020  2021
      (blank)  F2      2.00     -
      (blank)  total   2.00     -
      DE       F2      1.50  1.25
      DE       total   1.50  1.25
      Åland    F3         -  4.00
      Åland    total      -  4.00

      {families_to_2021}
      """)
  })
}

test "`value` can make the groups, once another column is added up" with scenarios {
  with_tool(() => {
    extract = "year,code,value,kg\n2020,0901,9,1\n2020,0901,10,2\n2020,0901,9,4"
    expect run_series(extract, "--by value --value kg --csv") == printed("""
      value,family,2020,codes,changes
      10,F1,2,0901(2020-2022),
      9,F1,5,0901(2020-2022),
      """)
  })
}

test "with no kept figure in the chosen years, there are headings but no groups" with scenarios {
  with_tool(() => {
    expect run_series(flows, "--where flow=export --by partner --from 2022 --csv")
      == printed("partner,family,2022,codes,changes")
    expect run_series(flows, "--where flow=export --by partner --from 2022").stdout
      .starts_with("partner  family  2022\n\n5 families for 2022\n")
  })
}

test "a breakdown needs its column, and never drops a figure that has no family" with scenarios {
  with_tool(() => {
    expect run_series(flows, "--by reporter")
      == stopped(1, "extract:1: no column is named `reporter`")
    expect run_series("year,code,value,flow,Flow\n2020,0901,1,a,b", "--by flow")
      == stopped(1, "extract:1: two columns are named `flow`")
    expect run_series("{flows}\n2021,re-export,PE,8521,1", "--by flow")
      == stopped(1, "extract:12: the tables have no code 8521 in 2021")
  })
}

test "the help offers to repeat every option that takes a NAME, but --value" with scenarios {
  with_tool(() => {
    lines = run_command("series --help").stdout.lines().filter(line => line.contains("repeated"))
    expect lines.filter_map(line => line.words().first()) == ["--where", "--without", "--by"]
  })
}

const stragglers = """
  year,code,value
  2020,0901,10
  2020,4407,100
  2020,8521,7
  2021,4408,60
  2021,4409,45
  2021,4407,2.5
  2021,8517,30
  2021,8521,1
  2021,4407,0.5
  2022,4408,70
  2022,8517,33
  """

fn counted(count: Str, text: Str) -> CommandResult {
  CommandResult { ..printed(text), stderr: "code-families: counted {count}\n" }
}

test "--late counts a figure in its own year, in the family of the closed code" with scenarios {
  with_tool(() => {
    expect run_series(stragglers, "--late") == counted(
      "3 late figures",
      """
        family   2020   2021   2022
        F1       10.0    0.0    0.0
        F2      100.0  108.0   70.0
        F3        7.0   31.0   33.0
        F4          -      -    0.0
        F5        0.0      -      -
        total   117.0  139.0  103.0

        {usual_families}
        """,
    )
    expect run_command("families changes") == printed(usual_families)
    expect run_series(stragglers) == stopped(1, """
      extract:7: the tables have no code 4407 in 2021
      extract:9: the tables have no code 8521 in 2021
      """)
  })
}

test "a late figure fills a cell that would be blank, even with 0" with scenarios {
  amount = each(2, 0)
  with_tool(() => {
    extract = "year,code,value\n2020,9101,8\n2021,9101,{amount}\n2022,0901,4"
    expect run_series(extract, "--late") == counted(
      "1 late figure",
      """
        family  2020  2021  2022
        F1         0     0     4
        F2         0     0     0
        F3         0     0     0
        F4         -     -     0
        F5         8     {amount}     -
        total      8     {amount}     4

        {usual_families}
        """,
    )
  })
}

test "a late figure is counted in its own group, and only if its row is kept" with scenarios {
  extract = """
    year,partner,code,value
    2020,DE,4407,100
    2020,CN,9101,8
    2020,DE,9101,5
    2021,CN,4407,3
    2021,DE,4409,90
    2021,CN,9101,2
    2021,World,4407,3
    2022,CN,0901,4
    """
  with_tool(() => {
    options = "--late --by partner --without partner=World --csv"
    expect run_series(extract, options) == counted(
      "2 late figures",
      """
        partner,family,2020,2021,2022,codes,changes
        CN,F1,0,0,4,0901(2020-2022),
        CN,F2,0,3,0,{split_cells}
        CN,F5,8,2,,9101(2020),
        DE,F2,100,90,,{split_cells}
        DE,F5,5,,,9101(2020),
        """,
    )
  })
}

test "a figure outside the chosen years is never late" with scenarios {
  with_tool(() => {
    expect run_series(stragglers, "--late --to 2020 --csv") == printed("""
      family,2020,codes,changes
      F1,10.0,0901(2020-2022),
      F2,100.0,4407(2020),
      F3,0.0,8517(2020-2022),
      F4,7.0,8521(2020),
      F5,0.0,9101(2020),
      """)
  })
}

test "--late refuses a figure that's two years late, early or under no code" with scenarios {
  (rows, message) = each(
    ("2021,4408,60\n2022,4407,1", "extract:4: the tables have no code 4407 in 2022"),
    ("2020,4408,1\n2021,4408,60", "extract:3: the tables have no code 4408 in 2020"),
    ("2021,4407,1\n2021,7777,1", "extract:4: the tables have no code 7777 in 2021"),
  )
  with_tool(() => {
    expect run_series("year,code,value\n2020,4407,100\n{rows}", "--late") == stopped(1, message)
  })
}

test "a late figure in the first chosen year has no family, and is refused" with scenarios {
  number = each("4407", "8521", "9101")
  extract = "year,flow,code,value\n2021,in,{number},2\n2022,in,0901,4"
  with_tool(() => {
    expect run_series(extract, "--late {each("", "--from 2021", "--by flow --csv")}") == stopped(
      1,
      "extract:2: the tables have no code {number} in 2021, and the one that closed has no family in 2021-2022: set --from 2020",
    )
    expect run_series(extract, "--late --from 2020").stdout.contains("total      -     2     4\n")
  })
}

test "a number that its table closes and opens again isn't late" with scenarios {
  reuse = "year 2020\nopen 1\nyear 2021\nclose 1\nopen 1 2"
  extract = "year,code,value\n2020,1,5\n2021,1,70"
  with_tool(() => {
    expect run_series(extract, "--late --csv", "{reuse}\n1 -> 2") == printed("""
      family,2020,2021,codes,changes
      F1,5,0,1(2020) 2(2021),"2021 renumbering, line 6: 1 -> 2"
      F2,,70,1(2021),
      """)
    expect run_series(extract, "--late --csv", "{reuse}\n1 -> 1 2") == printed("""
      family,2020,2021,codes,changes
      F1,5,70,1(2020) 1(2021) 2(2021),"2021 split, line 6: 1 -> 1 2"
      """)
  })
}

test "late rows are counted one by one, in plain digits, whichever column is summed"
    with scenarios {
  extract = "year,code,kg\n2020,0901,1\n{"2021,9101,0.5\n2021,9101,-0.25\n".repeat(600)}"
  with_tool(() => {
    ran = run_series(extract, "--late --value kg --csv")
    expect ran.stdout.ends_with("\nF4,0.00,150.00,9101(2020),\n")
    expect ran.exit_code == 0 and ran.stderr == "code-families: counted 1200 late figures\n"
  })
}

const subtotals = """
  year,partner,code,value
  2020,DE,4407,5
  2020,World,4407,5
  2021,DE,4408,5
  2021,WORLD,4408,5
  """

fn misspelled(line: Int, cell: Str, condition: Str) -> CommandResult {
  stopped(
    2,
    "line {line} has `{cell}`, which is like `{condition}` but doesn't match it: name each spelling in a --where or a --without",
  )
}

test "a second spelling is refused, until a condition names it" with scenarios {
  extract = "{subtotals}\n2021,World\u{a0},4409,1\n2021,DE,4409,1"
  two = "--without partner=World --without partner=WORLD"
  with_tool(() => {
    expect run_series(subtotals, "--without partner=World")
      == misspelled(5, "WORLD", "partner=World")
    expect run_series(extract, two) == misspelled(6, "World\u{a0}", "partner=World")
    expect run_series(extract, "{two} --without 'partner=World\u{a0}' --csv") == printed("""
      family,2020,2021,codes,changes
      F1,0,0,0901(2020-2022),
      F2,5,6,{split_cells}
      F3,0,0,{merger_cells}
      F4,0,,9101(2020),
      """)
  })
}

// Each list has the spellings of one name, and no two names are alike.
const spellings: List<List<Text>> = [
  ["Côte", "CÔTE", "Co\u{302}te", "\u{a0}co\u{302}te"],
  ["Cote", "cote\u{202f}", "Cote\u{3000} \u{a0}"],
  ["Co te", "CO TE"],
  ["Gießen", "GIESSEN"],
  ["ΟΔΟΣ", "οδος"],
  ["", "\u{a0}"],
]

data Spelled { name: Size, text: Text }
data Named { option: Text, column: Size, cell: Spelled }

fn random_spelling(edit rng: random.Rng) -> Spelled {
  name = rng.below(spellings.size)
  Spelled { name, text: spellings[name][rng.below(spellings[name].size)] }
}

test "conditions name every spelling of their names, or the first other is refused" (seed: u64)
    with scenarios {
  var rng = random.new(seed)
  rows = List.filled_by(1 + rng.below(8), _ => List.filled_by(2, _ => random_spelling(edit rng)))
  named = List.filled_by(1 + rng.below(4), _ => {
    column = rng.below(2)
    option = if rng.below(4) == 0 { "--where" } else { "--without" }
    Named { option, column, cell: rows[rng.below(rows.size)][column] }
  })

  // A row's value is a power of two, so the total shows just which rows were kept.
  var extract = "year,code,value,c0,c1", total = 0, refusal: Text? = none
  for at, row in rows {
    extract.add("\n2020,0901,{Int(2).pow(at)}, {row[0].text},{row[1].text}\t")
    var is_kept = true
    for column, cell in row {
      on_column = named.filter(condition => condition.column == column)
      wanted = on_column.filter(condition => condition.option == "--where")
      same = on_column.filter(condition => condition.cell == cell)
      if same.any(condition => condition.option == "--without") { is_kept = false }
      if same.is_empty() and not wanted.is_empty() { is_kept = false }
      if same.is_empty() and on_column.any(condition => condition.cell.name == cell.name) {
        refusal = refusal else "line {at + 2} has `{cell.text}`, which is like `c{column}="
      }
    }

    if is_kept { total += Int(2).pow(at) }
  }

  options = named.map(each => "{each.option} 'c{each.column}={each.cell.text}'")
  with_tool(() => {
    ran = run_series(extract, "--csv {options.join(" ")}")
    if total == 0 {
      expect ran == stopped(2, "the conditions together keep no row")
    } else if refusal is some(message) {
      expect ran.exit_code == 2 and ran.stdout == "" and ran.stderr.contains(message)
    } else {
      expect ran.exit_code == 0 and ran.stdout.contains("\nF1,{total},")
    }
  })
}

test "a second spelling is refused even in a row that doesn't count" with scenarios {
  row = each("2020,export,WORLD,TOTAL,n/a", "2022,import,WORLD,0901,1")
  extract = "year,flow,partner,code,value\n2020,import,DE,0901,1\n2020,import,World,0901,1\n{row}"
  with_tool(() => {
    expect run_series(extract, "--where flow=import --without partner=World --to 2021")
      == misspelled(4, "WORLD", "partner=World")
  })
}

test "other variants go unnoticed, and groups are made exactly" with scenarios {
  extract = "year,partner,code,value\n2020,World,0901,1\n2020,Wld,0901,2\n2020,WLD,0901,3"
  with_tool(() => {
    expect run_series(extract, "--without partner=World --by partner --csv") == printed("""
      partner,family,2020,codes,changes
      WLD,F1,3,0901(2020-2022),
      Wld,F1,2,0901(2020-2022),
      """)
  })
}

test "the other refusals come before a second spelling" with scenarios {
  (row, options, refusal) = each(
    ("2021,DE,44o8,1", "", stopped(1, "extract:6: `44o8` isn't a code")),
    ("2021,DE,7777,1", "", stopped(1, "extract:6: the tables have no code 7777 in 2021")),
    ("", "--without partner=de", stopped(2, "no row matches `partner=de`")),
    ("", "--where partner=World", stopped(2, "the conditions together keep no row")),
    ("", "--from 2022", stopped(2, "there are no years from 2022 to 2021")),
  )
  with_tool(() => {
    expect run_series("{subtotals}\n{row}", "--without partner=World {options}") == refusal
  })
}

fn part_of(family: Str, span: Str, left_out: Str) -> CommandResult {
  stopped(
    2,
    "the conditions on `code` keep only part of {family} for {span}: they leave out {left_out}",
  )
}

test "conditions on `code` can't keep just part of a family" with scenarios {
  extract = """
    year,flow,code,value
    2020,import,4407,100
    2020,import,0901,3
    2020,import,TOTAL,103
    2021,import,4408,60
    2021,import,4409,45
    2021,export,4407,2
    2022,import,4408,70
    """
  with_tool(() => {
    expect run_command("series tables trade --where code=440710 --where code=440711")
      == part_of("F2", "2020-2023", "440719 in 2022")
    expect run_series(extract, "--where flow=import --where code=4407 --where code=4408")
      == part_of("F2", "2020-2022", "4409 in 2021")
  })
}

test "a family is whole without the rows that other conditions or the years leave out"
    with scenarios {
  extract = """
    year,flow,code,value
    2020,import,4407,100
    2020,import,0901,3
    2020,import,TOTAL,103
    2021,import,4408,60
    2021,export,4409,45
    2022,import,4409,70
    """
  options = "--where flow=import --where code=4407 --where code=4408 --to 2021 --csv"
  with_tool(() => {
    expect run_series(extract, options) == printed("""
      family,2020,2021,codes,changes
      F1,0,0,0901(2020-2022),
      F2,100,60,{split_cells}
      F3,0,0,{merger_cells}
      F4,0,,9101(2020),
      """)
  })
}

test "a row that's left out belongs to a family only if it could be counted" with scenarios {
  extract = "year,code,value\n2020,0901,1\n2021,4408,2"
  with_tool(() => {
    expect run_series("{extract}\n2020,4407,0", "--without code=4407")
      == part_of("F2", "2020-2021", "4407 in 2020")
    expect run_series("{extract}\n2021,4407,n/a", "--without code=4407 --late")
      == part_of("F2", "2020-2021", "4407 in 2021")
    (year, options) = each((2021, ""), (2021, "--late --from 2021"), (2022, "--late"))
    expect run_series("{extract}\n{year},4407,1", "--without code=4407 {options}").exit_code == 0
  })
}

test "an unknown code is reported before part of a family" with scenarios {
  with_tool(() => {
    expect run_series(
      "year,code,value\n2020,4407,1\n2021,4408,2\n2021,7777,3",
      "--without code=4407",
    ) == stopped(1, "extract:4: the tables have no code 7777 in 2021")
  })
}

const weights = """
  year,partner,code,value,kg
  2020,DE,4407,300,
  2020,DE,0901,1,9
  2020,DE,TOTAL,301,
  2020,CN,0901,2,4
  2020,CN,8517,6,
  2021,DE,4408,200,70
  2021,DE,4409,140,
  2021,CN,4408,8,3
  2021,CN,0901,5,
  """

test "a cell with an unknown amount is blank, unless it has a figure" with scenarios {
  with_tool(() => {
    write_file("few", "year,code,value,kg\n2020,440710,300,\n2020,090111,1,9\n2021,440710,340,70")
    expect run_command("series tables few --value kg --without kg= --csv").stdout
      .contains("\nF2,,70,440710(")
    expect run_series(weights, "--value kg --without kg=") == printed("""
      family  2020  2021
      F1        13     -
      F2         -    73
      F3         -     0
      F4         0     -
      total     13    73

      {families_to_2021}
      """)
  })
}

test "an unknown amount blanks only its own group's cell, and lists no family" with scenarios {
  with_tool(() => {
    expect run_series(weights, "--value kg --without kg= --by partner --csv") == printed("""
      partner,family,2020,2021,codes,changes
      CN,F1,4,,0901(2020-2022),
      CN,F2,0,3,{split_cells}
      DE,F1,9,0,0901(2020-2022),
      DE,F2,,70,{split_cells}
      """)
  })
}

test "only an empty amount is unknown, and not any other reason to leave a row out" with scenarios {
  (cells, options) = each(
    ("n/a,a", "--without kg=n/a"),
    ("7,", "--without note="),
    (",a", "--where kg=1"),
    (",a", "--where kg=1 --without kg="),
    (",b", "--without kg= --without note=b"),
    (",a", "--without kg= --without code=8517"),
  )
  with_tool(() => {
    extract = "year,code,kg,note\n2020,0901,1,a\n2020,8517,{cells}\n2020,TOTAL,1,a"
    expect run_series(extract, "--value kg --without code=TOTAL --csv {options}").stdout
      .ends_with("\nF3,0,8517(2020-2022),\nF4,0,8521(2020),\nF5,0,9101(2020),\n")
  })
}

test "an unknown amount that's late blanks its family's cell, but isn't counted" with scenarios {
  extract = "year,code,value\n2020,4407,5\n2021,0901,1\n2021,4407,\n2021,7777,"
  (option, cell) = each(("--late", ""), ("", "0"))
  with_tool(() => {
    ran = run_series(extract, "--without value= --csv {option}")
    expect ran.stdout.contains("\nF2,5,{cell},4407(") and ran.stderr == ""
  })
}

test "each unknown code is reported once, in the file's order" with scenarios {
  extract = """
    year,flow,code,value
    2021,b,7777,1
    2020,a,4407,100
    2020,a,5555,2
    2021,b,5555,3
    2022,c,6666,4
    """
  with_tool(() => {
    options = each("", "--by flow")
    expect run_series(extract, options) == stopped(1, """
      extract:2: the tables have no code 7777 in 2021
      extract:4: the tables have no code 5555 in 2020
      extract:6: the tables have no code 6666 in 2022
      """)
    expect run_series("{extract}\n2022,c,0901,n/a", options)
      == stopped(1, "extract:7: `n/a` isn't a value, such as 1200 or -3.50")
  })
}

// The years in which usual_tables has each number in force.
table years_in_force(number: Str) -> Span? {
  "0901"           => Span { first: 2020, last: 2022 }
  "4407" or "9101" => Span { first: 2020, last: 2020 }
  "4408"           => Span { first: 2021, last: 2022 }
  else             => none
}

test "one run reports each refused code, at its first refused row" (seed: u64) with scenarios {
  var rng = random.new(seed)
  (first, allows_late) = (2020 + rng.below(2), rng.below(2) == 0)
  var extract = "year,code,value,flow\n2022,0901,1,out\n2022,0901,1,0"
  var numbers = Set<Text>(), messages = List<Text>()
  for line in 4..4 + rng.below(20) {
    (year, flow) = (2019 + rng.below(5), ["0", "1", "2", "out"][rng.below(4)])
    number = ["0901", "901", "4407", "4408", "9101", "7777"][rng.below(6)]
    extract.add("\n{year},{number},1,{flow}")
    in_force = years_in_force(number)
    is_late = allows_late and in_force?.last == year - 1
    if flow == "out" or not (first <= year <= 2022) or in_force?.has(year) == true { continue }
    if (is_late and year > first) or not numbers.add(number) { continue }
    advice = ", and the one that closed has no family in 2021-2022: set --from 2020"
    messages.push(
      "extract:{line}: the tables have no code {number} in {year}{if is_late { advice } else { "" }}"
    )
  }

  options = "--without flow=out --from {first} --to 2022 {if allows_late { "--late" } else { "" }}"
  with_tool(() => {
    ran = run_series(extract, "{options} {each("", "--by flow --csv")}")
    if messages.is_empty() {
      expect ran.exit_code == 0
    } else {
      expect ran == stopped(1, messages.join("\n"))
    }
  })
}

fn repeated(name: Str) -> CommandResult {
  stopped(2, "with --csv, --by can't name `{name}`, since two columns would have that heading")
}

test "--by can't give the CSV two columns named `family`, but the table may" with scenarios {
  extract = "year,Family,code,value\n2020,softwood,4407,100"
  with_tool(() => {
    expect run_series(extract, "--by family --csv") == repeated("family")
    expect run_series(extract, "--by family").stdout
      .starts_with("family    family  2020\nsoftwood  F2       100\n")
  })
}

test "the CSV's headings all differ, and --by is refused only if they wouldn't" with scenarios {
  span = each("--to 2021", "--from 2021 --to 2022")
  with_tool(() => {
    // These come from the program, so a heading that's added later is tried too.
    own = csv.rows(run_series(subtotals, "--csv {span}").stdout, ',')[0]
    for name in Set.of(own + ["2020", "2022", "02021", "total", "families"]) {
      extract = "year,code,value,flow,{name}\n2020,0901,1,a,b\n2021,0901,2,a,b"
      ran = run_series(extract, "--by flow --by ' {name.upper_ascii()}' --csv {span}")
      if own.has(name) {
        expect ran == repeated(name)
      } else {
        expect csv.rows(ran.stdout, ',')[0] == ["flow", copy name] + own
      }
    }
  })
}

test "a mistake in the file is reported before a repeated heading" with scenarios {
  with_tool(() => {
    expect run_series(subtotals, "--by codes --csv")
      == stopped(1, "extract:1: no column is named `codes`")
    expect run_series("year,code,value,codes\n2020,7777,1,a", "--by codes --csv")
      == stopped(1, "extract:2: the tables have no code 7777 in 2020")
  })
}

test "compare and links expand wildcards, exceptions and `other`" with scenarios {
  patterns = """
    year 2020
    open 0901 8511 8512 8513 8521
    year 2021
    close 8511 8512 8513 8521
    open 8514 8515 8599
    851* except 8513 -> 8514
    851other -> 8515
    other -> other
    """
  with_tool(() => {
    write_file("patterns", patterns)
    expect run_command("compare patterns")
      == printed("Both readers agree on 8 codes and 4 links, for 2020-2021.")
    expect run_command("links patterns") == printed("""
      2021, line 6: 8511(2020) -> 8514(2021)
      2021, line 6: 8512(2020) -> 8514(2021)
      2021, line 7: 8513(2020) -> 8515(2021)
      2021, line 8: 8521(2020) -> 8599(2021)
      """)
  })
}

test "the first chosen year's table joins nothing, and a reused number is apart" with scenarios {
  reuse = """
    year 2020
    open 0901 4407 8517 8521
    year 2021
    close 4407
    open 4408 4409
    4407 -> 4408 4409
    year 2022
    close 8521
    open 8521
    8521 -> 8517
    """
  with_tool(() => {
    write_file("reuse", reuse)
    expect run_command("families reuse --from 2021") == printed("""
      5 families for 2021-2022
      F1: 0901(2020-2022)
      F2: 4408(2021-2022)
      F3: 4409(2021-2022)
      F4: 8517(2020-2022) 8521(2020-2021)
        2022 merger, line 10: 8521 -> 8517
      F5: 8521(2022)
      """)
  })
}

test "amounts are exact past 64 bits and below zero" with scenarios {
  extract = """
    year,code,value
    2020,4407,18446744073709551615
    2020,4407,1.5
    2022,4408,-2.25
    2022,4409,2
    """
  with_tool(() => {
    expect run_series(extract, "--csv", short_tables) == printed("""
      family,2020,2021,2022,codes,changes
      F1,0.00,,0.00,0901(2020-2022),
      F2,18446744073709551616.50,,-0.25,{split_cells}
      """)
  })
}

test "a late figure in the first year is refused, even if its new codes have figures"
    with scenarios {
  with_tool(() => {
    expect run_series(
      "year,code,value\n2021,4408,60\n2021,4407,2\n2022,4408,70",
      "--late",
      short_tables,
    )
      == stopped(
        1,
        "extract:3: the tables have no code 4407 in 2021, and the one that closed has no family in 2021-2022: set --from 2020",
      )
  })
}

test "a second spelling comes before part of a family, and that before a repeated heading"
    with scenarios {
  extract = """
    year,family,code,value
    2020,wood,4407,100
    2020,All,4407,100
    2021,wood,4408,60
    2021,wood,4409,45
    2021,ALL,4408,60
    """
  options = "--without family=All --without code=4409 --by family --csv"
  with_tool(() => {
    expect run_series(extract, options, short_tables) == misspelled(6, "ALL", "family=All")
    expect run_series(extract, "{options} --without family=ALL", short_tables)
      == part_of("F2", "2020-2021", "4409 in 2021")
  })
}

test "an empty amount isn't unknown if a condition on `code` leaves out its row too"
    with scenarios {
  extract = "year,code,kg\n2020,4407,70\n2020,0901,\n2021,0901,9\n2021,4409,"
  with_tool(() => {
    expect run_series(extract, "--value kg --without kg= --without code=4409 --csv", short_tables)
      == printed("""
        family,2020,2021,codes,changes
        F1,,9,0901(2020-2022),
        F2,70,0,{split_cells}
        """)
  })
}
