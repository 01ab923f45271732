// What the tests of the commands share.
import server/scenarios { CommandResult, run_command, write_file }

pub fn printed(text: Str) -> CommandResult { CommandResult { stdout: "{text}\n" } }

// A run that gives no result, and a line on standard error for each message.
pub fn stopped(exit_code: u8, messages: Str) -> CommandResult {
  lines = messages.lines().map(message => "code-families: {message}\n")
  CommandResult { exit_code, stderr: lines.join("") }
}

pub fn second_spelling(line: Int, cell: Str, condition: Str) -> CommandResult {
  stopped(
    2,
    "line {line} has `{cell}`, which is like `{condition}` but doesn't match it: name each spelling in a --where or a --without",
  )
}

pub fn part_of(family: Str, span: Str, left_out: Str) -> CommandResult {
  stopped(
    2,
    "the conditions on `code` keep only part of {family} for {span}: they leave out {left_out}",
  )
}

pub fn repeated(name: Str) -> CommandResult {
  stopped(2, "with --csv, --by can't name `{name}`, since two columns would have that heading")
}

pub const example_families = """
  7 families for 2020-2023
  F1: 090111(2020-2023)
  F2: 440710(2020-2021) 440711(2022-2023) 440719(2022-2023)
    2022 split, line 17: 440710 -> 440711 440719
  F3: 440791(2020-2023)
  F4: 440798(2022-2023) 440799(2020-2021)
    2022 renumbering, line 18: 440799 -> 440798
  F5: 844332(2020-2023) 851721(2020)
    2021 merger, line 11: 851721 -> 844332
  F6: 851712(2020-2021) 851713(2022-2023) 851714(2022-2023)
    2022 split, line 16: 851712 -> 851713 851714
  F7: 851721(2023)
  """

// 4407 splits, 8521 merges and is later reused, and 9101 closes with no link.
pub const usual_tables = """
  year 2020
  open 0901 4407 8517 8521 9101
  year 2021
  close 4407 8521 9101
  open 4408 4409
  4407 -> 4408 4409
  8521 -> 8517
  year 2022
  open 8521
  """

pub const usual_families = """
  5 families for 2020-2022
  F1: 0901(2020-2022)
  F2: 4407(2020) 4408(2021-2022) 4409(2021-2022)
    2021 split, line 6: 4407 -> 4408 4409
  F3: 8517(2020-2022) 8521(2020)
    2021 merger, line 7: 8521 -> 8517
  F4: 8521(2022)
  F5: 9101(2020)
  """

pub const families_to_2021 = """
  4 families for 2020-2021
  F1: 0901(2020-2022)
  F2: 4407(2020) 4408(2021-2022) 4409(2021-2022)
    2021 split, line 6: 4407 -> 4408 4409
  F3: 8517(2020-2022) 8521(2020)
    2021 merger, line 7: 8521 -> 8517
  F4: 9101(2020)
  """

// The last two cells of F2's and F3's rows in CSV.
pub const split_cells =
  `4407(2020) 4408(2021-2022) 4409(2021-2022),"2021 split, line 6: 4407 -> 4408 4409"`

pub const merger_cells = `8517(2020-2022) 8521(2020),"2021 merger, line 7: 8521 -> 8517"`

// Just the first two of the usual families.
pub const short_tables = """
  year 2020
  open 0901 4407
  year 2021
  close 4407
  open 4408 4409
  4407 -> 4408 4409
  year 2022
  """

pub const flows = """
  year,flow,partner,code,value
  2020,import,DE,4407,100
  2020,import,CN,4407,50.5
  2020,import,CN,8521,7
  2020,export,DE,0901,3
  2021,import,DE,4408,60
  2021,import,CN,4409,45
  2021,import,CN,8517,9
  2021,export,DE,4408,0
  2022,import,CN,8521,20
  2022,import,DE,0901,-2
  """

pub const subtotals = """
  year,partner,code,value
  2020,DE,4407,5
  2020,World,4407,5
  2021,DE,4408,5
  2021,WORLD,4408,5
  """

pub fn run_series(figures: Str, options: Str = "", tables: Str = usual_tables) -> CommandResult {
  write_file("changes", tables)
  write_file("extract", figures)
  run_command("series changes extract {options}")
}
