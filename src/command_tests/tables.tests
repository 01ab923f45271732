// The commands that only read the tables: compare, links and families.
import server/scenarios { CommandResult, run_command, write_file }
import ../main { with_tool }
import ../old_reader { OldReader, Reading }
import ./helpers { example_families, printed, stopped }

test "compare counts what the readers agree on, and links lists it" with scenarios {
  with_tool(() => {
    expect run_command("compare tables")
      == printed("Both readers agree on 13 codes and 6 links, for 2020-2023.")
    expect run_command("links tables") == printed("""
      2021, line 11: 851721(2020) -> 844332(2020-2023)
      2022, line 16: 851712(2020-2021) -> 851713(2022-2023)
      2022, line 16: 851712(2020-2021) -> 851714(2022-2023)
      2022, line 17: 440710(2020-2021) -> 440711(2022-2023)
      2022, line 17: 440710(2020-2021) -> 440719(2022-2023)
      2022, line 18: 440799(2020-2021) -> 440798(2022-2023)
      """)
  })
}

test "compare and links expand wildcards, exceptions and `other`" with scenarios {
  patterns = """
    year 2020
    open 0901 8511 8512 8513 8521
    year 2021
    close 8511 8512 8513 8521
    open 8514 8515 8599
    851* except 8513 -> 8514
    851other -> 8515
    other -> other
    """
  with_tool(() => {
    write_file("patterns", patterns)
    expect run_command("compare patterns")
      == printed("Both readers agree on 8 codes and 4 links, for 2020-2021.")
    expect run_command("links patterns") == printed("""
      2021, line 6: 8511(2020) -> 8514(2021)
      2021, line 6: 8512(2020) -> 8514(2021)
      2021, line 7: 8513(2020) -> 8515(2021)
      2021, line 8: 8521(2020) -> 8599(2021)
      """)
  })
}

test "tables that are wrong or can't be read give no result" with scenarios {
  with_tool(() => {
    write_file("bad", "year 2020\nclose 1")
    expect run_command("links bad") == stopped(1, "bad:2: 1 isn't open, so it can't close")
    expect run_command("links missing") == stopped(2, "missing: no such file or folder")
  })
}

test "a rule isn't lost in the comment on the line above it" with scenarios {
  with_tool(() => {
    write_file("mixed", "year 2020\nopen 1\nyear 2021\nclose 1\nopen 2 3 # new\r1 -> 2 3\n")
    expect run_command("families mixed")
      == stopped(1, "mixed:5: this comment runs past a line break: end each line with LF or CR LF")
  })
}

test "a disagreement gives no result" with scenarios {
  command =
    each("compare one", "links one", "families one", "series one few", "series one few --csv")
  with_tool(() => {
    write_file("one", "year 2020\nopen 1")
    write_file("few", "year,code,value\n2020,1,5")
    OldReader.read.answer_next(Reading { codes: [], links: [] })
    expect run_command(command) == CommandResult {
      exit_code: 3,
      stderr: "only the new reader has the code 1(2020)\ncode-families: the old and the new reader disagree\n",
    }
  })
}

test "families covers all the tables' years, or those that are chosen" with scenarios {
  with_tool(() => {
    expect run_command("families tables") == printed(example_families)
    expect run_command("families tables --from 2021 --to 2021") == printed("""
      6 families for 2021
      F1: 090111(2020-2023)
      F2: 440710(2020-2021)
      F3: 440791(2020-2023)
      F4: 440799(2020-2021)
      F5: 844332(2020-2023)
      F6: 851712(2020-2021)
      """)
  })
}

test "the first chosen year's table joins nothing, and a reused number is apart" with scenarios {
  reuse = """
    year 2020
    open 0901 4407 8517 8521
    year 2021
    close 4407
    open 4408 4409
    4407 -> 4408 4409
    year 2022
    close 8521
    open 8521
    8521 -> 8517
    """
  with_tool(() => {
    write_file("reuse", reuse)
    expect run_command("families reuse --from 2021") == printed("""
      5 families for 2021-2022
      F1: 0901(2020-2022)
      F2: 4408(2021-2022)
      F3: 4409(2021-2022)
      F4: 8517(2020-2022) 8521(2020-2021)
        2022 merger, line 10: 8521 -> 8517
      F5: 8521(2022)
      """)
  })
}

test "the chosen years have to be in order, and have tables" with scenarios {
  with_tool(() => {
    advice = "since the tables cover 2020-2023: set --from and --to"
    expect run_command("families tables --from 2019")
      == stopped(2, "can't compare 2019-2023, {advice}")
    expect run_command("families tables --to 2024")
      == stopped(2, "can't compare 2020-2024, {advice}")
    expect run_command("families tables --from 2022 --to 2021")
      == stopped(2, "there are no years from 2022 to 2021")
  })
}
