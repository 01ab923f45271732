import cli
import io
import system { unquoted_line }
import ./breakdown
import ./comparison { Disagreement }
import ./families { Families }
import ./history { History }
import ./mistake { BadFile, BadOptions, Mistake }
import ./query { Query }
import ./refusals { Request }
import ./report
import ./years { Year }

// Finds the smallest groups of tariff codes whose trade can be compared across years.
type Command =
  | compare(tables: cli.File)  // only check that the old and the new reader agree
  | links(tables: cli.File)  // print each expanded link
  | families(tables: cli.File, YearOptions)  // print the families, and the changes behind them
  | series(tables: cli.File, trade: cli.File, SeriesOptions)  // print each family's trade too

data YearOptions {
  from: Year?,  // the first year to compare
  to: Year?,    // the last year to compare
}

data SeriesOptions {
  from: Year?,           // the first year to compare
  to: Year?,             // the last year to compare
  wanted: List<Text>,    // keep the rows with this cell, or another that's given for its column
  unwanted: List<Text>,  // leave out the rows with this cell, whatever --where says
  value: Text?,          // add up this column in place of `value`
  by: List<Text>,        // print a series for each different cell in this column
  late: Bool,            // count a figure under a code that its year's table closed
  csv: Bool,             // print CSV in place of a table
}

Command is cli.Cli
YearOptions is cli.Cli { from as "--from YEAR", to as "--to YEAR" }

SeriesOptions is cli.Cli {
  from as "--from YEAR",
  to as "--to YEAR",
  wanted as "--where NAME=TEXT",
  unwanted as "--without NAME=TEXT",
  value as "--value NAME",
  by as "--by NAME"
}

type Output { text: Text, late_count: Size = 0 }

fn read_history(file: cli.File) -> History {
  comparison.read_with_both(io.read_text(file.path())) catch Mistake(mistake) {
    fail BadFile { name: file.text(), mistakes: [mistake] }
  }
}

fn families_output(tables: cli.File, options: YearOptions) -> Text {
  history = read_history(tables)
  covered = history.catalog.years
  years = refusals.choose_years(options.from, options.to, usual: covered, covered)
  report.groupings(history, Families.of(history, years))
}

fn request_of(options: SeriesOptions) -> Request {
  if is_repeated("--value") {
    fail BadOptions { message: "--value can only be given once" }
  }

  Request {
    query: Query.new(options.wanted, options.unwanted, options.value else "value", options.by),
    from: options.from,
    to: options.to,
    allows_late: options.late,
    is_csv: options.csv,
  }
}

// This looks at the raw arguments, because cli silently keeps just the last use of an option. A
// List would keep them all, but --help would then say that the option can be repeated.
fn is_repeated(option: Str) -> Bool {
  arguments = Env.args()
  operands_start = arguments.find_where(argument => argument == "--") else arguments.size
  arguments[..operands_start].count(argument => argument.cut('=').0 == option) > 1
}

fn series_output(tables: cli.File, trade_file: cli.File, options: SeriesOptions) -> Output {
  request = request_of(options)
  history = read_history(tables)
  made =
    refusals.checked_breakdown(history, request, trade_file.text(), io.read_text(trade_file.path()))
  late_count = made.finder.late_count(made.traded.figures)
  text = if request.is_csv {
    report.series_csv(history, made)
  } else {
    report.series_table(history, made)
  }

  Output { text, late_count }
}

fn output_of(command: Command) -> Output {
  match command {
    :compare(tables) => Output { text: report.agreement(read_history(tables)) }
    :links(tables) => Output { text: report.links(read_history(tables)) }
    :families(tables, options) => Output { text: families_output(tables, options) }
    :series(tables, trade_file, options) => series_output(tables, trade_file, options)
  }
}

fn print(output: Output) {
  io.write_stdout(output.text)

  // with_noun would put commas in the number, which a script may read.
  noun = if output.late_count == 1 { "figure" } else { "figures" }
  if output.late_count > 0 {
    Log.line("code-families: counted {output.late_count} late {noun}")
  }
}

fn main() -> u8 {
  // No result is printed unless the two readers agreed.
  claim before io.write_stdout(_) { comparison.check_same returned _ }
  claim before io.write_stdout(_) { comparison.read_with_both returned _ }
  claim never uses Stdout except [io.write_stdout, cli.read, cli.report]

  // Only history.read makes a History, so any that's printed is the one that they agreed on.
  claim never uses history.read except [comparison.read_with_both]
  claim comparison.read_with_both.calls.size <= 1

  // No series gets around the refusals.
  claim never uses breakdown.groups except [refusals.checked_breakdown]

  command = cli.read<Command>("code-families") catch e { return cli.report(e) }
  print(output_of(command)) catch e {
    return match e {
      BadFile(bad) => {
        for mistake in bad.mistakes { complain("{bad.name}:{mistake.line}: {mistake.message}") }
        1
      }
      BadOptions(bad) => stop(2, bad.message)
      io.Error(error) => stop(2, "{error.unquoted()}")
      Disagreement(disagreement) => {
        for difference in disagreement.differences { Log.line(unquoted_line(difference)) }
        stop(3, "the old and the new reader disagree")
      }
    }
  }

  0
}

fn complain(message: Str) { Log.line("code-families: {unquoted_line(message)}") }

fn stop(code: u8, message: Str) -> u8 {
  complain(message)
  code
}
