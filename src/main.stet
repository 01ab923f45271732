import cli
import io
import system { unquoted_line }
import ./comparison { Disagreement }
import ./families { Families }
import ./history { History }
import ./mistake { Mistake }
import ./report
import ./years { Span, Year }

// Finds the smallest groups of tariff codes whose trade can be compared across years.
type Command =
  | compare(tables: cli.File)                // only check that the old and the new reader agree
  | links(tables: cli.File)                  // print each expanded link
  | families(tables: cli.File, YearOptions)  // print the families, and the changes behind them

data YearOptions {
  from: Year?,  // the first year to compare
  to: Year?,    // the last year to compare
}

Command is cli.Cli
YearOptions is cli.Cli { from as "--from YEAR", to as "--to YEAR" }

type BadFile { name: Text, mistake: Mistake }
type BadYears { message: Text }

fn read_history(file: cli.File) -> History {
  comparison.read_with_both(io.read_text(file.path())) catch Mistake(mistake) {
    fail BadFile { name: file.text(), mistake }
  }
}

// An end that the options leave out comes from `usual`.
fn choose_years(options: YearOptions, usual: Span) -> Span {
  first = options.from else usual.first
  last = options.to else usual.last
  if first > last {
    fail BadYears { message: "there are no years from {first} to {last}" }
  }

  Span { first, last }
}

fn families_for(history: History, years: Span) -> Families {
  known = history.catalog.years
  if not (known.has(years.first) and known.has(years.last)) {
    fail BadYears {
      message: "can't compare {years}, since the tables cover {known}: set --from and --to",
    }
  }

  Families.new(history.catalog.codes, history.links(), years)
}

fn families_output(tables: cli.File, options: YearOptions) -> Text {
  history = read_history(tables)
  report.groupings(history, families_for(history, choose_years(options, history.catalog.years)))
}

fn output_of(command: Command) -> Text {
  match command {
    :compare(tables) => report.agreement(read_history(tables))
    :links(tables) => report.links(read_history(tables))
    :families(tables, options) => families_output(tables, options)
  }
}

fn main() -> u8 {
  // No result is printed unless the two readers agreed.
  claim before io.write_stdout(_) { comparison.check_same returned _ }

  command = cli.read<Command>("code-families") catch e { return cli.report(e) }
  io.write_stdout(output_of(command)) catch e {
    return match e {
      BadFile(bad) => stop(1, "{bad.name}:{bad.mistake.line}: {bad.mistake.message}")
      BadYears(bad) => stop(2, bad.message)
      io.Error(error) => stop(2, "{error.unquoted()}")
      Disagreement(disagreement) => {
        for difference in disagreement.differences { Log.line(unquoted_line(difference)) }
        stop(3, "the old and the new reader disagree")
      }
    }
  }

  0
}

fn stop(code: u8, message: Str) -> u8 { io.report(code, "code-families: {unquoted_line(message)}") }
