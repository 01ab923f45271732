// --by, and the headings that it adds.
import csv
import server/scenarios
import ../main { with_tool }
import ./helpers {
  families_to_2021, flows, merger_cells, printed, repeated, run_series, split_cells, stopped,
  subtotals, usual_families,
}

test "each group lists the families that it has a figure for, and its total" with scenarios {
  with_tool(() => {
    expect run_series(flows, "--by flow") == printed("""
      flow    family   2020   2021  2022
      export  F1        3.0    0.0     -
      export  F2        0.0    0.0     -
      export  total     3.0    0.0     -
      import  F1        0.0    0.0  -2.0
      import  F2      150.5  105.0   0.0
      import  F3        7.0    9.0   0.0
      import  F4          -      -  20.0
      import  total   157.5  114.0  18.0

      {usual_families}
      """)
  })
}

test "CSV has the groups in order, and none whose figures are all in other years" with scenarios {
  extract = """
    Year, Flow ,PARTNER,Code,Value
    2020,import,"Korea, Rep.",4407,10
    2021,import,"Korea, Rep.",4408,4
    2021,import,"Korea, Rep.",4409,8
    2020,import, DE ,0901,1
    2021,import,DE,0901,2
    2021,export,DE,8517,5
    2020,export,,8521,6
    2021,import,de,0901,30
    2022,import,PE,8521,0.25
    """
  with_tool(() => {
    expect run_series(extract, "--by partner --by FLOW --to 2021 --csv") == printed("""
      partner,flow,family,2020,2021,codes,changes
      ,export,F3,6.00,,{merger_cells}
      DE,export,F3,,5.00,{merger_cells}
      DE,import,F1,1.00,2.00,0901(2020-2022),
      "Korea, Rep.",import,F2,10.00,12.00,{split_cells}
      de,import,F1,,30.00,0901(2020-2022),
      """)
  })
}

test "the options work together, and an empty cell is a group too" with scenarios {
  extract = """
    year,partner,code,value,Net kg
    2020,DE,4407,n/a,1.5
    2020,,4407,12,2
    2020,DE,0901,8,
    2021,DE,4408,9,0.25
    2021,DE,4409,,1
    2021,Åland,8517,3,4
    """
  with_tool(() => {
    expect run_series(extract, "--value 'net kg' --without 'net kg=' --by partner") == printed("""
      partner  family  2020  2021
      (blank)  F2      2.00     -
      (blank)  total   2.00     -
      DE       F2      1.50  1.25
      DE       total   1.50  1.25
      Åland    F3         -  4.00
      Åland    total      -  4.00

      {families_to_2021}
      """)
  })
}

test "`value` can make the groups, once another column is added up" with scenarios {
  with_tool(() => {
    extract = "year,code,value,kg\n2020,0901,9,1\n2020,0901,10,2\n2020,0901,9,4"
    expect run_series(extract, "--by value --value kg --csv") == printed("""
      value,family,2020,codes,changes
      10,F1,2,0901(2020-2022),
      9,F1,5,0901(2020-2022),
      """)
  })
}

test "with no kept figure in the chosen years, there are headings but no groups" with scenarios {
  with_tool(() => {
    expect run_series(flows, "--where flow=export --by partner --from 2022 --csv")
      == printed("partner,family,2022,codes,changes")
    expect run_series(flows, "--where flow=export --by partner --from 2022").stdout
      .starts_with("partner  family  2022\n\n5 families for 2022\n")
  })
}

test "a breakdown needs its column, and never drops a figure that has no family" with scenarios {
  with_tool(() => {
    expect run_series(flows, "--by reporter")
      == stopped(1, "extract:1: no column is named `reporter`")
    expect run_series("year,code,value,flow,Flow\n2020,0901,1,a,b", "--by flow")
      == stopped(1, "extract:1: two columns are named `flow`")
    expect run_series("{flows}\n2021,re-export,PE,8521,1", "--by flow")
      == stopped(1, "extract:12: the tables have no code 8521 in 2021")
  })
}

test "--by can't give the CSV two columns named `family`, but the table may" with scenarios {
  extract = "year,Family,code,value\n2020,softwood,4407,100"
  with_tool(() => {
    expect run_series(extract, "--by family --csv") == repeated("family")
    expect run_series(extract, "--by family").stdout
      .starts_with("family    family  2020\nsoftwood  F2       100\n")
  })
}

test "the CSV's headings all differ, and --by is refused only if they wouldn't" with scenarios {
  span = each("--to 2021", "--from 2021 --to 2022")
  with_tool(() => {
    // These come from the program, so a heading that's added later is tried too.
    own = csv.rows(run_series(subtotals, "--csv {span}").stdout, ',')[0]
    for name in Set.of(own + ["2020", "2022", "02021", "total", "families"]) {
      extract = "year,code,value,flow,{name}\n2020,0901,1,a,b\n2021,0901,2,a,b"
      ran = run_series(extract, "--by flow --by ' {name.upper_ascii()}' --csv {span}")
      if own.has(name) {
        expect ran == repeated(name)
      } else {
        expect csv.rows(ran.stdout, ',')[0] == ["flow", copy name] + own
      }
    }
  })
}
