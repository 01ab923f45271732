import cli
import io
import system { unquoted_line }
import ./comparison { Disagreement }
import ./families { Families }
import ./history { History }
import ./mistake { Mistake, Mistakes }
import ./query { BadQuery, Query }
import ./report
import ./series
import ./trade
import ./years { Span, Year }

// Finds the smallest groups of tariff codes whose trade can be compared across years.
type Command =
  | compare(tables: cli.File)  // only check that the old and the new reader agree
  | links(tables: cli.File)  // print each expanded link
  | families(tables: cli.File, YearOptions)  // print the families, and the changes behind them
  | series(tables: cli.File, trade: cli.File, SeriesOptions)  // print each family's trade too

data YearOptions {
  from: Year?,  // the first year to compare
  to: Year?,    // the last year to compare
}

data SeriesOptions {
  from: Year?,           // the first year to compare
  to: Year?,             // the last year to compare
  wanted: List<Text>,    // keep the rows with this cell, or another that's given for its column
  unwanted: List<Text>,  // leave out the rows with this cell, whatever --where says
  value: Text?,          // add up this column in place of `value`
  by: List<Text>,        // print a series for each different cell in this column
  late: Bool,            // count a figure under a code that its year's table closed
  csv: Bool,             // print CSV in place of a table
}

Command is cli.Cli
YearOptions is cli.Cli { from as "--from YEAR", to as "--to YEAR" }

SeriesOptions is cli.Cli {
  from as "--from YEAR",
  to as "--to YEAR",
  wanted as "--where NAME=TEXT",
  unwanted as "--without NAME=TEXT",
  value as "--value NAME",
  by as "--by NAME"
}

type Output { text: Text, late_count: Size = 0 }

type BadFile { name: Text, mistakes: List<Mistake> }
type BadYears { message: Text }

// Passes a file's text to `read`, and adds the file's name to any Mistake.
fn with_file<T: Owned>(
  file: cli.File,
  read: fn(Str) -> T fails Mistake | Mistakes | Disagreement | BadYears | BadQuery,
) -> T {
  read(io.read_text(file.path())) catch e {
    match e {
      Mistake(mistake) => fail BadFile { name: file.text(), mistakes: [mistake] }
      Mistakes(mistakes) => fail BadFile { name: file.text(), mistakes: mistakes.all }
      else => fail e
    }
  }
}

fn read_history(file: cli.File) -> History { with_file(file, comparison.read_with_both) }

// An end that the options leave out comes from `usual`.
fn choose_years(from: Year?, to: Year?, usual: Span) -> Span {
  first = from else usual.first
  last = to else usual.last
  if first > last {
    fail BadYears { message: "there are no years from {first} to {last}" }
  }

  Span { first, last }
}

fn families_for(history: History, years: Span) -> Families {
  known = history.catalog.years
  if not (known.has(years.first) and known.has(years.last)) {
    fail BadYears {
      message: "can't compare {years}, since the tables cover {known}: set --from and --to",
    }
  }

  Families.new(history.catalog.codes, history.links(), years)
}

fn families_output(tables: cli.File, options: YearOptions) -> Text {
  history = read_history(tables)
  years = choose_years(options.from, options.to, history.catalog.years)
  report.groupings(history, families_for(history, years))
}

// cli keeps only the last use of an option that isn't a List, and its help offers to repeat a List.
fn times_given(option: Str) -> Size {
  arguments = Env.args()
  end = arguments.find_where(argument => argument == "--") else arguments.size
  arguments[..end].count(argument => argument.cut('=').0 == option)
}

fn series_output(tables: cli.File, trade_file: cli.File, options: SeriesOptions) -> Output {
  if times_given("--value") > 1 { fail BadQuery { message: "--value can only be given once" } }
  summed = options.value else "value"
  query = Query.new(options.wanted, options.unwanted, summed, options.by, options.late)
  history = read_history(tables)
  with_file(trade_file, extract => {
    traded = trade.parse(extract, query)
    families = families_for(history, choose_years(options.from, options.to, traded.years))
    text = if options.csv {
      report.series_csv(history, families, traded)
    } else {
      report.series_table(history, families, traded)
    }

    if not options.late { return Output { text } }
    Output { text, late_count: series.late_count(history.catalog, families, traded.figures) }
  })
}

fn output_of(command: Command) -> Output {
  match command {
    :compare(tables) => Output { text: report.agreement(read_history(tables)) }
    :links(tables) => Output { text: report.links(read_history(tables)) }
    :families(tables, options) => Output { text: families_output(tables, options) }
    :series(tables, trade_file, options) => series_output(tables, trade_file, options)
  }
}

fn print(output: Output) {
  io.write_stdout(output.text)

  // with_noun would put commas in the number, which a script may read.
  noun = if output.late_count == 1 { "figure" } else { "figures" }
  if output.late_count > 0 {
    Log.line("code-families: counted {output.late_count} late {noun}")
  }
}

fn main() -> u8 {
  // No result is printed unless the two readers agreed.
  claim before io.write_stdout(_) { comparison.check_same returned _ }
  claim before io.write_stdout(_) { comparison.read_with_both returned _ }
  claim never uses Stdout except [io.write_stdout, cli.read, cli.report]

  // Only history.read makes a History, so any that's printed is the one that they agreed on.
  claim never uses history.read except [comparison.read_with_both]
  claim comparison.read_with_both.calls.size <= 1

  command = cli.read<Command>("code-families") catch e { return cli.report(e) }
  print(output_of(command)) catch e {
    return match e {
      BadFile(bad) => {
        for mistake in bad.mistakes { complain("{bad.name}:{mistake.line}: {mistake.message}") }
        1
      }
      BadYears(bad) => stop(2, bad.message)
      BadQuery(bad) => stop(2, bad.message)
      io.Error(error) => stop(2, "{error.unquoted()}")
      Disagreement(disagreement) => {
        for difference in disagreement.differences { Log.line(unquoted_line(difference)) }
        stop(3, "the old and the new reader disagree")
      }
    }
  }

  0
}

fn complain(message: Str) { Log.line("code-families: {unquoted_line(message)}") }

fn stop(code: u8, message: Str) -> u8 {
  complain(message)
  code
}
