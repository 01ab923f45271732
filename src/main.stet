import cli
import io
import system { unquoted_line }
import ./comparison { Disagreement }
import ./history { History }
import ./mistake { Mistake }
import ./report

// Finds the smallest groups of tariff codes whose trade can be compared across years.
type Command =
  | compare(tables: cli.File)  // only check that the old and the new reader agree
  | links(tables: cli.File)    // print each expanded link

Command is cli.Cli

type BadFile { name: Text, mistake: Mistake }

fn read_history(file: cli.File) -> History {
  comparison.read_with_both(io.read_text(file.path())) catch Mistake(mistake) {
    fail BadFile { name: file.text(), mistake }
  }
}

fn output_of(command: Command) -> Text {
  match command {
    :compare(tables) => report.agreement(read_history(tables))
    :links(tables) => report.links(read_history(tables))
  }
}

fn main() -> u8 {
  // No result is printed unless the two readers agreed.
  claim before io.write_stdout(_) { comparison.check_same returned _ }

  command = cli.read<Command>("code-families") catch e { return cli.report(e) }
  io.write_stdout(output_of(command)) catch e {
    return match e {
      BadFile(bad) => stop(1, "{bad.name}:{bad.mistake.line}: {bad.mistake.message}")
      io.Error(error) => stop(2, "{error.unquoted()}")
      Disagreement(disagreement) => {
        for difference in disagreement.differences { Log.line(unquoted_line(difference)) }
        stop(3, "the old and the new reader disagree")
      }
    }
  }

  0
}

fn stop(code: u8, message: Str) -> u8 { io.report(code, "code-families: {unquoted_line(message)}") }
