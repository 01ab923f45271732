// A plain series: its years, its amounts and the columns that it reads.
import server/scenarios { run_command, write_file }
import ../main { with_tool }
import ./helpers { example_families, printed, run_series, short_tables, split_cells, stopped }

test "series prints each family's trade, and then the groupings" with scenarios {
  with_tool(() => {
    expect run_command("series tables trade") == printed("""
      family     2020     2021     2022     2023
      F1       120.50   131.25   150.00   149.75
      F2       300.00   340.00   355.00   365.00
      F3        41.00    44.00     0.00    39.00
      F4        18.00    17.00    19.00    21.00
      F5       225.00   228.00   220.00   205.00
      F6       900.00   960.00  1000.00  1055.00
      F7            -        -        -    88.00
      total   1604.50  1720.25  1744.00  1922.75

      {example_families}
      """)
  })
}

test "series covers the figures' years, and a year with none isn't shown as zero" with scenarios {
  with_tool(() => {
    write_file("one", "year 2019\nopen 1\nyear 2020\nyear 2021\nyear 2022")
    write_file("gap", "year,code,value\n2022,1,7\n2020,1,5")
    expect run_command("series one gap") == printed("""
      family  2020  2021  2022
      F1         5     -     7
      total      5     -     7

      1 family for 2020-2022
      F1: 1(2019-2022)
      """)
  })
}

test "series prints CSV for the chosen years" with scenarios {
  with_tool(() => {
    write_file("merge", "year 2020\nopen 1 2\nyear 2021\nclose 1 2\nopen 1 3\n1 -> 3\n2 -> 3")
    write_file("few", "year,code,value\n2019,9,1\n2020,1,2\n2020,2,3\n2021,3,6\n2021,1,8")
    expect run_command("series merge few --from 2020 --csv") == printed("""
      family,2020,2021,codes,changes
      F1,5,6,1(2020) 2(2020) 3(2021),"2021 merger, line 6: 1 -> 3; 2021 merger, line 7: 2 -> 3"
      F2,,8,1(2021),
      """)
  })
}

test "amounts are exact past 64 bits and below zero" with scenarios {
  extract = """
    year,code,value
    2020,4407,18446744073709551615
    2020,4407,1.5
    2022,4408,-2.25
    2022,4409,2
    """
  with_tool(() => {
    expect run_series(extract, "--csv", short_tables) == printed("""
      family,2020,2021,2022,codes,changes
      F1,0.00,,0.00,0901(2020-2022),
      F2,18446744073709551616.50,,-0.25,{split_cells}
      """)
  })
}

test "other columns are ignored, even if two have the same name" with scenarios {
  with_tool(() => {
    write_file("one", "year 2020\nopen 1")
    write_file("flags", "year,code,value,flag,weight,flag\n2020,1,5,e,70,p")
    expect run_command("series one flags --csv") == printed("""
      family,2020,codes,changes
      F1,5,1(2020),
      """)
  })
}

test "--value adds up another column, and `value` is then like any other" with scenarios {
  header = each("year,code,value,Net KG,value", "year,code,flag, net kg ,flag")
  with_tool(() => {
    write_file("one", "year 2020\nopen 1")
    write_file("weights", "{header}\n2020,1,n/a,1.5,0.001\n2020,1,7,2,")
    expect run_command("series one weights --value ' NET kg' --csv") == printed("""
      family,2020,codes,changes
      F1,3.5,1(2020),
      """)
  })
}

test "the summed column has to be there once, and hold values" with scenarios {
  with_tool(() => {
    write_file("odd", "year,code,value,kg,KG,unit\n2020,090111,1,2,3,t")
    expect run_command("series tables odd --value tons")
      == stopped(1, "odd:1: no column is named `tons`")
    expect run_command("series tables odd --value kg")
      == stopped(1, "odd:1: two columns are named `kg`")
    expect run_command("series tables odd --value unit")
      == stopped(1, "odd:2: `t` isn't a value, such as 1200 or -3.50")
  })
}
