// These tests run the real main, and the real Python reader, on a simulated machine.
import server/scenarios { CommandResult, run_command, write_file }
import ./old_reader { OldReader, Reading }

const example_tables: [u8] = embed "../example/tables.txt"

fn with_tool(scene: fn()) {
  scenarios.run(main, autostart: false, files: [("tables", example_tables)], scene)
}

fn printed(text: Str) -> CommandResult { CommandResult { stdout: "{text}\n" } }

fn stopped(exit_code: u8, message: Str) -> CommandResult {
  CommandResult { exit_code, stderr: "code-families: {message}\n" }
}

test "compare counts what the readers agree on, and links lists it" with scenarios {
  with_tool(() => {
    expect run_command("compare tables")
      == printed("Both readers agree on 13 codes and 6 links, for 2020-2023.")
    expect run_command("links tables") == printed("""
      2021, line 11: 851721(2020) -> 844332(2020-2023)
      2022, line 16: 851712(2020-2021) -> 851713(2022-2023)
      2022, line 16: 851712(2020-2021) -> 851714(2022-2023)
      2022, line 17: 440710(2020-2021) -> 440711(2022-2023)
      2022, line 17: 440710(2020-2021) -> 440719(2022-2023)
      2022, line 18: 440799(2020-2021) -> 440798(2022-2023)
      """)
  })
}

test "tables that are wrong or can't be read give no result" with scenarios {
  with_tool(() => {
    write_file("bad", "year 2020\nclose 1")
    expect run_command("links bad") == stopped(1, "bad:2: 1 isn't open, so it can't close")
    expect run_command("links missing") == stopped(2, "missing: no such file or folder")
  })
}

test "a disagreement gives no result" with scenarios {
  with_tool(() => {
    write_file("one", "year 2020\nopen 1")
    OldReader.read.answer_next(Reading { codes: [], links: [] })
    expect run_command("links one") == CommandResult {
      exit_code: 3,
      stderr: "only the new reader has the code 1(2020)\ncode-families: the old and the new reader disagree\n",
    }
  })
}

const example_families = """
  7 families for 2020-2023
  F1: 090111(2020-2023)
  F2: 440710(2020-2021) 440711(2022-2023) 440719(2022-2023)
    2022 split, line 17: 440710 -> 440711 440719
  F3: 440791(2020-2023)
  F4: 440798(2022-2023) 440799(2020-2021)
    2022 renumbering, line 18: 440799 -> 440798
  F5: 844332(2020-2023) 851721(2020)
    2021 merger, line 11: 851721 -> 844332
  F6: 851712(2020-2021) 851713(2022-2023) 851714(2022-2023)
    2022 split, line 16: 851712 -> 851713 851714
  F7: 851721(2023)
  """

test "families covers all the tables' years, or those that are chosen" with scenarios {
  with_tool(() => {
    expect run_command("families tables") == printed(example_families)
    expect run_command("families tables --from 2021 --to 2021") == printed("""
      6 families for 2021
      F1: 090111(2020-2023)
      F2: 440710(2020-2021)
      F3: 440791(2020-2023)
      F4: 440799(2020-2021)
      F5: 844332(2020-2023)
      F6: 851712(2020-2021)
      """)
  })
}

test "the chosen years have to be in order, and have tables" with scenarios {
  with_tool(() => {
    advice = "since the tables cover 2020-2023: set --from and --to"
    expect run_command("families tables --from 2019")
      == stopped(2, "can't compare 2019-2023, {advice}")
    expect run_command("families tables --to 2024")
      == stopped(2, "can't compare 2020-2024, {advice}")
    expect run_command("families tables --from 2022 --to 2021")
      == stopped(2, "there are no years from 2022 to 2021")
  })
}
