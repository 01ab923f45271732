// Rows that are left out only for an empty amount.
import server/scenarios { run_command, write_file }
import ../main { with_tool }
import ./helpers { families_to_2021, printed, run_series, short_tables, split_cells }

const weights = """
  year,partner,code,value,kg
  2020,DE,4407,300,
  2020,DE,0901,1,9
  2020,DE,TOTAL,301,
  2020,CN,0901,2,4
  2020,CN,8517,6,
  2021,DE,4408,200,70
  2021,DE,4409,140,
  2021,CN,4408,8,3
  2021,CN,0901,5,
  """

test "a cell with an unknown amount is blank, unless it has a figure" with scenarios {
  with_tool(() => {
    write_file("few", "year,code,value,kg\n2020,440710,300,\n2020,090111,1,9\n2021,440710,340,70")
    expect run_command("series tables few --value kg --without kg= --csv").stdout
      .contains("\nF2,,70,440710(")
    expect run_series(weights, "--value kg --without kg=") == printed("""
      family  2020  2021
      F1        13     -
      F2         -    73
      F3         -     0
      F4         0     -
      total     13    73

      {families_to_2021}
      """)
  })
}

test "an unknown amount blanks only its own group's cell, and lists no family" with scenarios {
  with_tool(() => {
    expect run_series(weights, "--value kg --without kg= --by partner --csv") == printed("""
      partner,family,2020,2021,codes,changes
      CN,F1,4,,0901(2020-2022),
      CN,F2,0,3,{split_cells}
      DE,F1,9,0,0901(2020-2022),
      DE,F2,,70,{split_cells}
      """)
  })
}

test "an unknown amount that's late blanks its family's cell, but isn't counted" with scenarios {
  extract = "year,code,value\n2020,4407,5\n2021,0901,1\n2021,4407,\n2021,7777,"
  (option, cell) = each(("--late", ""), ("", "0"))
  with_tool(() => {
    ran = run_series(extract, "--without value= --csv {option}")
    expect ran.stdout.contains("\nF2,5,{cell},4407(") and ran.stderr == ""
  })
}

test "only an empty amount is unknown, and not any other reason to leave a row out" with scenarios {
  (cells, options) = each(
    ("n/a,a", "--without kg=n/a"),
    ("7,", "--without note="),
    (",a", "--where kg=1"),
    (",a", "--where kg=1 --without kg="),
    (",b", "--without kg= --without note=b"),
    (",a", "--without kg= --without code=8517"),
  )
  with_tool(() => {
    extract = "year,code,kg,note\n2020,0901,1,a\n2020,8517,{cells}\n2020,TOTAL,1,a"
    expect run_series(extract, "--value kg --without code=TOTAL --csv {options}").stdout
      .ends_with("\nF3,0,8517(2020-2022),\nF4,0,8521(2020),\nF5,0,9101(2020),\n")
  })
}

test "an empty amount isn't unknown if a condition on `code` leaves out its row too"
    with scenarios {
  extract = "year,code,kg\n2020,4407,70\n2020,0901,\n2021,0901,9\n2021,4409,"
  with_tool(() => {
    expect run_series(extract, "--value kg --without kg= --without code=4409 --csv", short_tables)
      == printed("""
        family,2020,2021,codes,changes
        F1,,9,0901(2020-2022),
        F2,70,0,{split_cells}
        """)
  })
}
